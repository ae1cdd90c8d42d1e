// The addresses of the university's pages. The server never fetches one.
import unicode
import url

// Returns a whole web address, or none if what was typed isn't one. "https://" may be left out.
pub fn parse(typed: Str) -> Text? {
  text = without_second_fragment(unicode.trim_where(typed, is_invisible))
  address = try url.repair(if has_scheme(text) { text } else { "https://{text}" })
  parts = try url.parse(address)
  is_web = (try parts.normalized_scheme()) is "http" | "https"
  has_domain = (try parts.normalized_host()).has('.')
  if is_web and has_domain and parts.userinfo is none { copy address } else { none }
}

fn is_invisible(c: Char) -> Bool { c.is_space() or unicode.is_default_ignorable(c) }

const host_ends = ascii_set("/?#")

// A "://" after the host belongs to another address, such as one to return to.
fn has_scheme(text: Str) -> Bool {
  (before, after) = text.cut_text("://")
  after is not none and before.bytes.find_in(host_ends) is none
}

// In "#/fees#home", the second is a place within the page. `repair` would make it part of the
// first.
fn without_second_fragment(text: Str) -> Text {
  (before, fragments) = text.cut('#')
  if fragments is some(all) { "{before}#{all.cut('#').0}" } else { text }
}

// ## Which addresses are one page

// Two addresses with the same key are taken for one page. NOTES.md lists what it disregards.
pub fn key(address: Str) -> Text {
  parts = url.parse(address) else return address

  // 1. Write each escape one way, so that the other steps find a "." or a ":~:" that was escaped.
  path = with_usual_escapes(parts.path)
  query = with_usual_escapes(parts.query else "")
  fragment = with_usual_escapes(parts.fragment else "")

  // 2. Drop a highlight, which only marks some of the page's text.
  unhighlighted = fragment.cut_text(":~:").0

  // 3. Keep what counts of each part, from the last to the first. If nothing after a part counts,
  // it ends the address, and invisible characters mustn't hide its last slash, "?" or "..".
  texts: [(Part, Str)] = [(:path, path), (:query, query), (:fragment, unhighlighted)]
  var rest = ""
  for (part, text) in reverse texts {
    rest = part.what_counts(if rest.is_empty() { without_invisible_end(text) } else { text }) + rest
  }

  // 4. Dropping those may have left other invisible characters at the end.
  without_invisible_end(site_of(parts) + rest)
}

// A site is the same by http or https, with or without "www.", and on either usual port.
fn site_of(parts: url.Parts) -> Text {
  host = parts.normalized_host() else ""
  name = host.strip_prefix("www.") else host
  if parts.port is some(port) and port is not 80 | 443 { "{name}:{port}" } else { name }
}

type Part = path | query | fragment

// This is empty if the part makes no difference to which page is meant.
fn Part.what_counts(self, text: Str) -> Text {
  match self {
    :path => without_last_slash(url.remove_dot_segments(text))
    :query if not text.is_empty() => "?{text}"
    :fragment if route_in(text) is some(route) => "#{route}"
    :query | :fragment => ""
  }
}

// Some sites put the path of a page after "#/" or "#!". Any other fragment is a place within it.
fn route_in(fragment: Str) -> Str? {
  (path, query) = fragment.cut('?')
  route = without_last_slash(if query == "" { path } else { fragment })
  if route.starts_with("/") or (route.starts_with("!") and route != "!") { route } else { none }
}

fn without_last_slash(path: Str) -> Str { path.strip_suffix("/") else path }

// Spaces and invisible characters come with an address that's copied. `parse` trims them, but not
// from before a last slash or a "#", and earlier releases didn't trim them all. Any that are left
// were escaped before the address was saved, and one character takes up to four escapes.
fn without_invisible_end(text: Str) -> Text {
  var end = text.size
  while [3, 6, 9, 12].first_where(n => n <= end and is_escaped_invisible(text.bytes[end - n..end]))
      is some(size) {
    end -= size
  }

  text[..end]
}

fn is_escaped_invisible(bytes: [u8]) -> Bool {
  bytes.percent_decode()?.utf8() is some(text) and unicode.trim_where(text, is_invisible).is_empty()
}

// The others can't be written plainly, or mean something else when they are.
const same_when_plain = ascii_set_where(c => c is '!'..='~' and not "/?#&=+%".has(c))

// Writes "%c3" as "%C3", and "%27" as "'". One that could change the meaning, like "%2F", stays.
fn with_usual_escapes(text: Str) -> Text {
  pieces = text.split('%').list()
  var usual = Text(pieces[0])
  for piece in pieces[1..] {
    digits = piece.first_bytes(2)
    usual += "%{digits}".bytes.percent_decode()?.percent_encode(same_when_plain) else "%{digits}"
    usual += piece[digits.size..]
  }

  usual
}
