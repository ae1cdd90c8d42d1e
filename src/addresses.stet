// The addresses of the university's pages. The server never fetches one.
import url

// Returns a whole web address, or none if what was typed isn't one. "https://" may be left out.
pub fn parse(typed: Str) -> Text? {
  text = typed.trim()
  address = try url.repair(if text.contains("://") { text } else { "https://{text}" })
  parts = try url.parse(address)
  is_web = (try parts.normalized_scheme()) is "http" | "https"
  has_domain = (try parts.normalized_host()).has('.')
  if is_web and has_domain and parts.userinfo is none { copy address } else { none }
}

// Two addresses with the same key are taken for one page.
pub fn key(address: Str) -> Text {
  parts = url.parse(address) else return address
  host = parts.normalized_host() else ""
  var found = Text(host.strip_prefix("www.") else host)
  if parts.port is some(port) and port is not 80 | 443 { found += ":{port}" }
  found += parts.path.strip_suffix("/") else parts.path
  if parts.query is some(query) { found += "?{query}" }

  // Some sites put the path of a page after "#/". Any other fragment is a place within the page.
  if parts.fragment is some(route) and route.starts_with("/") { found += "#{route}" }
  found
}
