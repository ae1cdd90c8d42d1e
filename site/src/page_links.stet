// Links to a registered page.
import ../../src/pages { PageSummary }

// The first cell of a table's row, which leads to the page's entry in the register.
pub view PageCell(page: PageSummary) {
  <div class="two-lines">
    <a class="row-link" href="/pages/{page.id}">{page.title}</a>
    <small>{without_scheme(page.address)}</small>
  </div>
}

fn without_scheme(address: Str) -> Str { address.cut_text("://").1 else address }
