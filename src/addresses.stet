// The addresses of the university's pages. The server never fetches one.
import unicode
import url

// Returns a whole web address, or none if what was typed isn't one. "https://" may be left out.
pub fn parse(typed: Str) -> Text? {
  text = without_second_fragment(unicode.trim(typed))
  address = try url.repair(if has_scheme(text) { text } else { "https://{text}" })
  parts = try url.parse(address)
  is_web = (try parts.normalized_scheme()) is "http" | "https"
  has_domain = (try parts.normalized_host()).has('.')
  if is_web and has_domain and parts.userinfo is none { copy address } else { none }
}

const host_ends = ascii_set("/?#")

// A "://" after the host belongs to another address, such as one to return to.
fn has_scheme(text: Str) -> Bool {
  (before, after) = text.cut_text("://")
  after is not none and before.bytes.find_in(host_ends) is none
}

// In "#/fees#home", the second is a place within the page. `repair` would make it part of the
// first.
fn without_second_fragment(text: Str) -> Text {
  (before, fragments) = text.cut('#')
  if fragments is some(all) { "{before}#{all.cut('#').0}" } else { text }
}

// Two addresses with the same key are taken for one page.
pub fn key(address: Str) -> Text {
  parts = url.parse(address) else return address
  host = parts.normalized_host() else ""
  var found = Text(host.strip_prefix("www.") else host)
  if parts.port is some(port) and port is not 80 | 443 { found += ":{port}" }
  found += without_last_slash(parts.path)
  if parts.query is some(query) { found += "?{query}" }

  // Some sites put the path of a page after "#/" or "#!". Any other fragment is a place within it.
  route = without_last_slash(parts.fragment else "")
  if route.starts_with("/") or (route.starts_with("!") and route != "!") { found += "#{route}" }
  with_usual_escapes(found)
}

fn without_last_slash(path: Str) -> Str { path.strip_suffix("/") else path }

// Writes "%c3" as "%C3", and "%7E" as "~". One that could change the meaning, like "%2F", stays.
fn with_usual_escapes(text: Str) -> Text {
  pieces = text.split('%').list()
  var usual = Text(pieces[0])
  for piece in pieces[1..] {
    digits = piece.first_bytes(2)
    usual += "%{digits}".bytes.percent_decode()?.percent_encode() else "%{digits}"
    usual += piece[digits.size..]
  }

  usual
}
