// A row for one fact on one page.
import ../../src/appearances { ListedAppearance }
import ../../src/facts { FactSummary }
import ./ages { Age }
import ./confirming { ConfirmControls }
import ./offers { Offers }
import ./standings { StandingBadge }

// `children` names the fact or the page, whichever the list is of.
pub view AppearanceRow(
  fact: FactSummary,
  appearance: ListedAppearance,
  may_confirm: Bool,
  edit offers: Offers,
  children: view(),
) {
  <li class="appearance">
    <div class="two-lines subject">
      children()
      if not appearance.spot.is_blank() { <small class="spot">{appearance.spot}</small> }
    </div>
    <div class="two-lines reading">
      <span class="row shown">
        <span>"Shows " <b>{appearance.shown}</b></span>
        if fact.is_retired {
          <span class="badge">"Retired"</span>
        } else {
          <StandingBadge standing={appearance.standing}/>
        }
      </span>
      <small>
        "Confirmed by {appearance.confirmed_by}, "
        <Age since={appearance.confirmed_at}/>
      </small>
    </div>
    if may_confirm {
      <ConfirmControls fact={fact} appearance={appearance} offers={edit @offers}/>
    }
  </li>
}
