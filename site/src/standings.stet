// How the screens show whether a value is current.
import ../../share/standing { Standing }
import ../../src/overview { ShownValue }

pub view StandingBadge(standing: Standing) {
  <span class="badge {color_of(standing)}">{standing.label}</span>
}

table color_of(standing: Standing) -> Literal {
  :current    => "success"
  :outdated   => "danger"
  :early      => "primary"
  :unofficial => "warning"
}

pub fn current_count(shown: [ShownValue]) -> Int {
  shown.filter(it => it.standing is :current).sum(it => it.page_count)
}

pub fn page_count(shown: [ShownValue]) -> Int { shown.sum(it => it.page_count) }

// A bar with a part for each value, as wide as its share of the pages. The words beside it always
// say the same, so screen readers skip it.
pub view ShareBar(shown: [ShownValue]) {
  <span class="share-bar" aria-hidden="true">
    for part in shown {
      <span class="is-{part.standing.name}" style.flex-grow="{part.page_count}"></span>
    }
  </span>
}

pub view Progress(shown: [ShownValue]) {
  if shown.is_empty() {
    <span class="progress muted">"On no pages"</span>
  } else {
    <span class="progress">
      <ShareBar shown={shown}/>
      "{current_count(shown)} of {page_count(shown)} current"
    </span>
  }
}
