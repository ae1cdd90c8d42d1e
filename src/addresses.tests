expect parse(" uni.example/fees ") == "https://uni.example/fees"
expect parse("http://uni.example/café") == "http://uni.example/caf%C3%A9"

test "only a web address is accepted" {
  expect parse(each("", "fees", "/fees", "our fees page", "javascript:alert(1)")) is none
  expect parse(each("javascript://uni.example/", "ftp://uni.example", "ann@uni.example")) is none
}

test "the usual spellings of an address are one page" {
  spelling = each(
    "http://uni.example/fees/",
    "http://uni.example:80/fees",
    "https://WWW.Uni.Example:443/fees#home",
  )
  expect key(spelling) == key("https://uni.example/fees")
}

test "different pages are kept apart" {
  other = each(
    "uni.example/Fees",
    "uni.example/fees?id=2",
    "uni.example/fees#/2",
    "uni.example:81/fees",
    "law.uni.example/fees",
  )
  expect key("https://{other}") != key("https://uni.example/fees")
}

test "https:// can be left out of an address that has another inside it" {
  typed = "uni.example/apply?from=https://uni.example/fees"
  expect parse(typed) == "https://{typed}"
}

fn key_of(typed: Str) -> Text { key(parse(typed) else panic("that's a web address")) }

test "a site that puts its paths after #! has a page for each" {
  expect key_of("uni.example/#!/fees") != key_of("uni.example/#!/apply")
}

test "a page isn't taken for a new one because of how it was copied" {
  (first, second) = each(
    ("uni.example/#/fees", "uni.example/#/fees/"),
    ("uni.example/#/fees", "uni.example/#/fees#home"),
    ("uni.example/", "uni.example/#/"),
    ("uni.example/café", "uni.example/caf%c3%a9"),
    ("uni.example/fees", "uni.example/fees\u{a0}"),
  )
  expect key_of(first) == key_of(second)
}

// ## Any page, however it's spelled

type Choice = Int where 0 <= it <= 5

// No two entries in one of these lists name the same thing.
const hosts: List<Text> = [
  "uni.example", "law.uni.example", "www2.uni.example", "uni.example:81", "uni.example:8443",
  "uni.example.org",
]

const paths: List<Text> = ["", "/fees", "/Fees", "/~ann/café", "/a%2Fb", "/a/b"]
const queries: List<Text> = ["", "?id=2", "?q=é", "?q=c+d", "?q=c%2Bd", "?to=https://uni.example/"]
const routes: List<Text> = ["", "#/fees", "#/c", "#/c%23", "#!/apply", "#!visit"]

data WebPage { host: Choice, path: Choice, query: Choice, route: Choice }

table Scheme | prefix: Str {
  left_out   | ""
  plain      | "http://"
  secure     | "https://"
}

data Spelling {
  scheme: Scheme,
  has_www: Bool,
  has_capitals: Bool,
  has_usual_port: Bool,
  has_last_slash: Bool,
  has_empty_route: Bool,
  has_place: Bool,
  is_escaped: Bool,
  is_padded: Bool,
}

fn Spelling.write(self, page: WebPage) -> Text {
  var host = copy hosts[page.host], route = copy routes[page.route]
  if @has_www { host = "www.{host}" }
  if @has_capitals { host = host.upper_ascii() }
  if @has_usual_port and not host.has(':') {
    host += if @scheme is :plain { ":80" } else { ":443" }
  }

  slash = if @has_last_slash { "/" } else { "" }
  if not route.is_empty() { route += slash } else if @has_empty_route { route = "#/" }
  var text = "{@scheme.prefix}{host}{paths[page.path]}{slash}{queries[page.query]}{route}"
  if @has_place { text += "#contact" }
  if @is_escaped { text = text.replace("é", "%c3%a9").replace("~", "%7E") }
  if @is_padded { " {text}\u{a0}" } else { text }
}

test "every spelling of a page is accepted, and is that page" (
  page: WebPage,
  first: Spelling,
  second: Spelling,
) {
  expect key_of(first.write(page)) == key_of(second.write(page))
}

test "two pages that differ in one part are never taken for one" (
  page: WebPage,
  choice: Choice,
  first: Spelling,
  second: Spelling,
) {
  other = each(
    WebPage { ..page, host: choice },
    WebPage { ..page, path: choice },
    WebPage { ..page, query: choice },
    WebPage { ..page, route: choice },
  )
  if other != page {
    expect key_of(first.write(page)) != key_of(second.write(other))
  }
}
