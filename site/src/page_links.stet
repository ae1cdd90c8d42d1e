// Links to a registered page.
import icons { Icon }

// The first cell of a table's row, which leads to the page's entry in the register.
pub view PageCell(id: Str, title: Str, address: Str) {
  <div class="two-lines">
    <a class="row-link" href="/pages/{id}">{title}</a>
    <small>{without_scheme(address)}</small>
  </div>
}

// Opens the page itself, in another tab.
pub view SiteLink(address: Str) {
  <a class="site-link" href={safe_href(address)} target="_blank" rel="noreferrer">
    {without_scheme(address)}
    <Icon name={icons.external_link}/>
  </a>
}

pub fn without_scheme(address: Str) -> Str { address.cut_text("://").1 else address }
