expect parse(" uni.example/fees ") == "https://uni.example/fees"
expect parse("http://uni.example/café") == "http://uni.example/caf%C3%A9"

test "only a web address is accepted" {
  expect parse(each("", "fees", "/fees", "our fees page", "javascript:alert(1)")) is none
  expect parse(each("javascript://uni.example/", "ftp://uni.example", "ann@uni.example")) is none
}

test "the usual spellings of an address are one page" {
  spelling = each(
    "http://uni.example/fees/",
    "http://uni.example:80/fees",
    "https://WWW.Uni.Example:443/fees#home",
  )
  expect key(spelling) == key("https://uni.example/fees")
}

test "different pages are kept apart" {
  other = each(
    "uni.example/Fees",
    "uni.example/fees?id=2",
    "uni.example/fees#/2",
    "uni.example:81/fees",
    "law.uni.example/fees",
  )
  expect key("https://{other}") != key("https://uni.example/fees")
}

test "https:// can be left out of an address that has another inside it" {
  typed = "uni.example/apply?from=https://uni.example/fees"
  expect parse(typed) == "https://{typed}"
}

fn key_of(typed: Str) -> Text { key(parse(typed) else panic("that's a web address")) }

test "a site that puts its paths after #! has a page for each" {
  expect key_of("uni.example/#!/fees") != key_of("uni.example/#!/apply")
}

test "a page isn't taken for a new one because of how it was copied" {
  (first, second) = each(
    ("uni.example/#/fees", "uni.example/#/fees/"),
    ("uni.example/#/fees", "uni.example/#/fees#home"),
    ("uni.example/", "uni.example/#/"),
    ("uni.example/café", "uni.example/caf%c3%a9"),
    ("uni.example/fees", "uni.example/fees\u{a0}"),
  )
  expect key_of(first) == key_of(second)
}

test "an escaped character is the plain one, unless that has a meaning of its own" {
  before = each("uni.example/a", "uni.example/?a", "uni.example/#/a")
  for byte in u8('!')..=u8('~') {
    plain = parse("{before}{Char(byte)}41") else continue  // A path can't have a backslash.
    for escape in ["%{byte.hex(2).upper_ascii()}", "%{byte.hex(2).lower_ascii()}"] {
      expect (key(plain) == key_of("{before}{escape}41")) == not "/?#&=+%".has(byte)
    }
  }
}

test "what's disregarded at an address's end is also disregarded before a slash, a ? or a place" {
  page = each("uni.example/p", "uni.example/#/p")
  ending = each("\u{200b}/", "/\u{200b}", "/\u{200b}#top", "?", "/?", "?\u{200b}#top", "\u{200b}?")
  expect key_of(page + ending) == key_of(page)
}

test "only what's at an end, or is a whole step of the path, is disregarded" {
  (first, second) = each(
    ("ab", "a\u{200b}b"),
    ("a?b", "a\u{200b}?b"),
    ("a", "a%E9"),
    ("a%E8", "a%E9"),
    ("a?q=why", "a?q=why?"),
    ("a?q=r", "a?q=x/../r"),
    ("a?q=b", "a?q=b:~:text=c"),
    ("r", "x../r"),
    ("r", "x%2F../r"),
  )
  expect key_of("uni.example/{first}") != key_of("uni.example/{second}")
}

// ## Any page, however it's spelled

type Choice = Int where 0 <= it <= 5

// No two entries in one of these lists name the same thing.
const hosts: List<Text> = [
  "uni.example", "law.uni.example", "www2.uni.example", "uni.example:81", "uni.example:8443",
  "uni.example.org",
]

const paths: List<Text> = ["", "/fees", "/Fees", "/~ann's/café_(1)", "/a%2Fb", "/a/b"]

const queries: List<Text> = [
  "", "?id=2", "?q=[é],'", "?q=c+d", "?q=c%2Bd", "?to=https://uni.example/",
]

const routes: List<Text> = ["", "#/fees", "#/c", "#/c%23", "#!/apply", "#!visit"]

data WebPage { host: Choice, path: Choice, query: Choice, route: Choice }

table Scheme | prefix: Str {
  left_out   | ""
  plain      | "http://"
  secure     | "https://"
}

data Spelling {
  scheme: Scheme,
  has_www: Bool,
  has_capitals: Bool,
  has_usual_port: Bool,
  has_last_slash: Bool,
  has_empty_route: Bool,
  has_empty_query: Bool,
  has_place: Bool,
  has_highlight: Bool,
  detour: Choice,
  is_escaped: Bool,
  padding: Choice,
}

const detours: List<Text> = ["", "", "/.", "/x/..", "/x/./y/../..", "/x/%2e%2E"]

// What comes before an address and after it. An earlier release saved the last of these.
const paddings: List<(Text, Text)> = [
  ("", ""),
  ("", ""),
  (" ", "\u{a0}"),
  ("\u{200e}", "\u{200b}"),
  ("\u{feff} \u{2060}", " \u{ad}\u{e0020} "),
  ("", "%20%E2%80%8B"),
]

// Letters are left alone, so that the escapes which are already there stay whole.
fn escaped(text: Str) -> Text {
  var found = ""
  for c in text.chars {
    is_kept = "{c}".bytes.all(it => it is '0'..='9' | 'A'..='Z' | 'a'..='z' or "/?#&=+%".has(it))
    found += if is_kept { "{c}" } else { "{c}".bytes.map(it => "%{it.hex(2)}").join("") }
  }

  found
}

fn Spelling.write(self, page: WebPage) -> Text {
  var host = copy hosts[page.host], route = copy routes[page.route]
  if @has_www { host = "www.{host}" }
  if @has_capitals { host = host.upper_ascii() }
  if @has_usual_port and not host.has(':') {
    host += if @scheme is :plain { ":80" } else { ":443" }
  }

  slash = if @has_last_slash { "/" } else { "" }
  if not route.is_empty() { route += slash } else if @has_empty_route { route = "#/" }
  query = if page.query == 0 and @has_empty_query { "?" } else { copy queries[page.query] }
  var rest = "{detours[@detour]}{paths[page.path]}{slash}{query}{route}"
  if @has_place { rest += "#contact" }
  if @has_highlight {
    rest += if rest.has('#') { ":~:text=fee" } else { "#:~:text=fee" }
  }

  if @is_escaped { rest = escaped(rest) }
  if rest.is_empty() and paddings[@padding].1.has('%') { rest = "/" }  // A host can't be escaped.
  "{paddings[@padding].0}{@scheme.prefix}{host}{rest}{paddings[@padding].1}"
}

test "every spelling of a page is accepted, and is that page" (
  page: WebPage,
  first: Spelling,
  second: Spelling,
) {
  expect key_of(first.write(page)) == key_of(second.write(page))
}

test "two pages that differ in one part are never taken for one" (
  page: WebPage,
  choice: Choice,
  first: Spelling,
  second: Spelling,
) {
  other = each(
    WebPage { ..page, host: choice },
    WebPage { ..page, path: choice },
    WebPage { ..page, query: choice },
    WebPage { ..page, route: choice },
  )
  if other != page {
    expect key_of(first.write(page)) != key_of(second.write(other))
  }
}
