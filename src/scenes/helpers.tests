// The steps that scenes of several subjects share, in the order that a circle would take them. A
// `circle`, a `poem` or a `stanza` is given as its path.
import json
import server/scenarios { anonymous, as_user, Reply, TestClient }

pub fn refusal_of(reply: Reply) -> (Int, Text) { (reply.status(), reply.text_at("error")) }

pub fn login(name: Str) -> Text {
  json.object().put("name", name).put("password", "a long password").finish()
}

pub fn sign_up(name: Str) -> TestClient {
  as_user(name).with_login(anonymous().post("/join", login(name)))
}

pub fn log_in(name: Str) -> TestClient {
  as_user(name).with_login(anonymous().post("/login", login(name)))
}

pub fn named(name: Str) -> Text { json.object().put("name", name).finish() }

// Returns the path of a new circle.
pub fn found_circle(host: TestClient, name: Str = "Âşıklar") -> Text {
  "/circles/{host.post("/circles", named(name)).text_at("id")}"
}

// Signs someone up and adds them to the circle. Returns them, and the path of their membership.
pub fn admit(host: TestClient, circle: Str, name: Str) -> (TestClient, Text) {
  poet = sign_up(name)
  (poet, "{circle}/members/{host.post("{circle}/members", named(name)).text_at("id")}")
}

data NewPoem is json.Json { title: Text, meter: List<Int>, patterns: List<Text>, strength: Text? }

// Returns the path of a new poem. Unless it's given another form, it's a mani of one stanza, and
// the strength is left to the server.
pub fn start_poem(
  host: TestClient,
  circle: Str,
  parts: [Int] = [4, 3],
  patterns: List<Text> = ["aaxa"],
  strength: Text? = none,
  title: Str = "Mani",
) -> Text {
  body = json.encode(NewPoem { title, meter: parts, patterns, strength })
  "{circle}/poems/{host.post("{circle}/poems", body).text_at("id")}"
}

// Ann hosts a circle, which Bo is in, and has started a mani of one stanza. Each Text is a path.
pub data Gathering {
  ann: TestClient,
  bo: TestClient,
  circle: Text,
  bo_seat: Text,
  poem: Text,
  stanza: Text,
}

pub fn gather() -> Gathering {
  ann = sign_up("ann")
  circle = found_circle(ann)
  (bo, bo_seat) = admit(ann, circle, "bo")
  poem = start_poem(ann, circle)
  Gathering { ann, bo, circle, bo_seat, poem, stanza: "{poem}/stanzas/1" }
}

data Draft is json.Json { text: Text, rewrites: Int? }

pub fn write_line(
  poet: TestClient,
  stanza: Str,
  line: Int,
  text: Str,
  rewrites: Int? = none,
) -> Reply {
  poet.post("{stanza}/lines/{line}/variants", json.encode(Draft { text, rewrites }))
}

// Adds these as variants of lines 1, 2 and so on.
pub fn write_lines(poet: TestClient, stanza: Str, texts: [Str]) {
  for place, text in texts {
    expect write_line(poet, stanza, place + 1, text).status() == 201
  }
}

// Lines 1, 2 and 4 rhyme on "ül" in their first variants, and on "aş" in their second ones.
pub fn write_rivals(poet: TestClient, stanza: Str) {
  for (line, text) in [
    (1, "Bahçelerde gül olsun"),
    (1, "Gözlerimde yaş olsun"),
    (2, "Dallarında tül olsun"),
    (2, "Yüreğimde taş olsun"),
    (3, "Sen gelince ey sevdiğim"),
    (3, "Sen gelince sevdiğim"),
    (4, "Dertlerimiz kül olsun"),
    (4, "Soframızda aş olsun"),
  ] {
    expect write_line(poet, stanza, line, text).status() == 201
  }
}

pub fn withdraw(poet: TestClient, stanza: Str, line: Int, number: Int) -> Reply {
  poet.delete("{stanza}/lines/{line}/variants/{number}")
}

pub fn fits_of(poet: TestClient, stanza: Str) -> Text { poet.get("{stanza}/fits").json_at("fits") }

pub data Fits is json.Json { fits: List<[Int; 4]>, next: Text? }

// Follows the cursors to the last page, and returns the fits of all the pages.
pub fn page_through(
  poet: TestClient,
  stanza: Str,
  limit: Int,
  first_cursor: Str = "",
) -> List<[Int; 4]> {
  var found = List<[Int; 4]>(), from = copy first_cursor
  loop {
    page = json.decode<Fits>(poet.get("{stanza}/fits?limit={limit}&from={from}").body)
    found.extend(page.fits)
    expect if page.next is none { page.fits.size <= limit } else { page.fits.size == limit }
    from = page.next else return found
  }
}

pub fn keep(host: TestClient, stanza: Str, variants: Str) -> Reply {
  host.put("{stanza}/reading", "\{\"variants\":[{variants}]}")
}

pub fn is_sound(poet: TestClient, poem: Str) -> Bool {
  json.decode<Bool>(poet.get(poem).json_at("sound"))
}
