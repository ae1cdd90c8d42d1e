// What a row of an import does.
pub table Label | text: Str {
  new_page      | "New page"
  new_on_page   | "New on page"
  confirmation  | "Confirmation"
}
