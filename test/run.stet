// Checks the built server for what a simulation can't show: real sockets and files, and the largest
// stanza and poem. It's run in an empty folder, with the program in PROGRAM and its address in URL.
import exec
import json { Json }
import settings
import unix
import web

data Login is Json { name: Text, password: Text }
data Joined is Json { token: Text }
data Named is Json { name: Text }
data Made is Json { id: Text }
data NewPoem is Json { title: Text, meter: List<Int>, patterns: List<Text> }
data Draft is Json { text: Text }
data Listed is Json { text: Text?, withdrawn: Bool = false }
data Line is Json { variants: List<Listed> }
data Lines is Json { lines: List<Line> }
data Fits is Json { fits: List<List<Int>>, next: Text? }
data Reading is Json { sound: Bool }
data Stanza is Json { reading: Reading? }
data Poem is Json { sound: Bool, stanzas: List<Stanza> }

// Starts the server, and waits until it says that it's ready.
fn start() -> exec.Child {
  program = settings.program("PROGRAM") else panic("PROGRAM isn't set")
  options = exec.Start { output: :pipe, error: :inherit, overrides: exec.any_environment() }
  :started(server) = exec.start(program, options) else panic("the server didn't start")
  if Exec.stream(server, :output)?.next() is none { panic("the server didn't start") }
  server
}

fn join(name: Str) -> web.Client {
  url = settings.url("URL") else panic("URL isn't set")
  var api = web.Client { site: web.site(url) }
  login = Login { name, password: "a long password" }
  token = api.post_json<Joined>("/join", json.encode(login)).token
  api.auth = web.bearer_from_secret(copy token, url)
  api
}

// A line of 200 characters and two syllables, with as many words or parts as can be.
fn longest_line(first: Str, last: Str, gap: Str) -> Text {
  "{first} {"ş{gap}".repeat(96)}{last}".pad_end(200)
}

// The first three lines rhyme, and the fourth only clashes with the third, behind their long
// refrain. So the search compares every two lines, and tries every choice of the first three.
const hardest = [("dağ", "gül"), ("dağ", "tül"), ("dağ", "kül"), ("yol", "kül")]
const sound = [("dağ", "gül"), ("dağ", "tül"), ("dağ", "kül"), ("dağ", "mül")]

// The members of a circle, and its path.
data Circle { host: web.Client, poets: List<web.Client>, path: Url }

fn found_circle() -> Circle {
  host = join("ann")
  id = host.post_json<Made>("/circles", json.encode(Named { name: "Âşıklar" })).id
  path: Url = "/circles/{id}"
  poets = ["bo", "can", "dan", "ece"].map(name => {
    poet = join(name)
    _ = host.post_json<Made>("{path}/members", json.encode(Named { name }))
    poet
  })

  Circle { host, poets, path }
}

// A poem on the server. Its methods are the only code that knows the paths inside one.
data Target { path: Url }

// Starts a poem of 100 stanzas that all have this pattern.
fn Circle.start_poem(self, title: Str, meter: List<Int>, pattern: Str) -> Target {
  new = NewPoem { title, meter, patterns: List.filled(100, copy pattern) }
  id = @host.post_json<Made>("{@path}/poems", json.encode(new)).id
  Target { path: "{@path}/poems/{id}" }
}

fn Target.stanza_path(self, stanza: Int) -> Url { "{@path}/stanzas/{stanza}" }

fn Target.write_line(self, poet: web.Client, stanza: Int, line: Int, text: Str) {
  draft = json.encode(Draft { text })
  _ = poet.post_json<Draft>("{@stanza_path(stanza)}/lines/{line}/variants", draft)
}

fn Target.write(self, poet: web.Client, stanza: Int, words: [(Str, Str)], gap: Str = " ") {
  for index, (first, last) in words {
    @write_line(poet, stanza, index + 1, longest_line(first, last, gap))
  }
}

fn Target.keep(self, host: web.Client, stanza: Int) {
  choice = web.Request { method: "PUT", body: :json(`{"variants":[1,1,1,1]}`) }
  _ = host.request("{@stanza_path(stanza)}/reading", choice)
}

fn Target.withdraw(self, poet: web.Client, stanza: Int, line: Int, number: Int) {
  variant: Url = "{@stanza_path(stanza)}/lines/{line}/variants/{number}"
  _ = poet.request(variant, web.Request { method: "DELETE" })
}

fn Target.show(self, poet: web.Client) -> Poem { poet.get_json<Poem>(@path) }

fn Target.lines(self, poet: web.Client, stanza: Int) -> List<Line> {
  poet.get_json<Lines>("{@stanza_path(stanza)}/lines").lines
}

fn Target.trial(self, poet: web.Client, stanza: Int, variants: Str) -> Reading {
  poet.get_json<Reading>("{@stanza_path(stanza)}/trial?variants={variants}")
}

fn Target.fits(self, poet: web.Client, stanza: Int) -> Fits {
  poet.get_json<Fits>("{@stanza_path(stanza)}/fits?limit=200")
}

fn Target.count_fits(self, poet: web.Client, stanza: Int) -> Int {
  began = Clock.monotonic()
  page = @fits(poet, stanza)
  Console.print("stanza {stanza}: {page.fits.size} fits in {Clock.monotonic() - began}")
  page.fits.size
}

// Four poets fill the first three stanzas of a poem, and half of the third's lines have hyphens for
// spaces. The host keeps a reading of every stanza, and one variant is withdrawn.
fn write_largest_stanzas(circle: Circle) -> Target {
  Circle { host, poets, .. } = circle
  target = circle.start_poem("Uzun", [1, 1], "aaaa")
  for poet in poets {
    for i in 0..50 {
      target.write(poet, 1, hardest)
      target.write(poet, 2, sound)
      target.write(poet, 3, hardest, if i % 2 == 0 { "-" } else { " " })
    }
  }

  for stanza in 1..=100 {
    if stanza > 3 { target.write(host, stanza, sound) }
    target.keep(host, stanza)
  }

  target.withdraw(poets[3], 1, 4, 200)
  target
}

fn check_largest_stanzas(host: web.Client, target: Target) {
  lines = target.lines(host, 1)
  if lines.map(line => line.variants.size) != [200, 200, 200, 200] { panic("a variant is lost") }
  shown = lines.flat_map(line => copy line.variants)
  if shown.count(variant => variant.text is not none) != 799 or not shown[799].withdrawn {
    panic("the withdrawal is lost")
  }

  if [1, 2, 3].map(stanza => target.count_fits(host, stanza)) != [0, 200, 0] {
    panic("the fits are wrong")
  }

  marks = target.show(host).stanzas.filter_map(stanza => stanza.reading?.sound)
  if marks != [false, true, false] + List.filled(97, true) { panic("the readings are wrong") }
}

// Returns a word that's different for each number, and rhymes with all the others.
fn rhyming_word(number: Int) -> Text {
  consonants = "bcdfghjklmnprstvyz"
  "{[number / 324, number / 18 % 18, number % 18].map(i => consonants[i..i + 1]).join("")}ül"
}

fn timed<E>(name: Str, limit: Duration, call: fn() fails E) {
  began = Clock.monotonic()
  call()
  took = Clock.monotonic() - began
  Console.print("{name}: {took}")
  if took >= limit { panic("{name} is too slow") }
}

// Fills a poem of 100 stanzas that all have this pattern, with 200 variants of each line in the
// last. Every line agrees with every other, so no comparison is cut short.
fn check_tied_poem(
  circle: Circle,
  pattern: Str,
  meter: List<Int>,
  limit: Duration,
  text: fn(Int) -> Text,
) {
  Circle { host, poets, .. } = circle
  target = circle.start_poem("Koşma", meter, pattern)
  for i in 0..800 { target.write_line(poets[i / 200], 100, i % 4 + 1, text(i)) }
  for stanza in 1..100 {
    for line in 1..=4 {
      target.write_line(host, stanza, line, text(800 + stanza * 4 + line))
    }

    target.keep(host, stanza)
  }

  Console.print("{pattern}, as in: {text(0).first_bytes(40)}")
  timed("keeping", limit, () => target.keep(host, 100))
  timed("writing", limit, () => target.write_line(host, 99, 4, text(1_300)))
  timed("fits", limit, () => if target.count_fits(host, 100) != 200 { panic("a fit is lost") })
  timed("trial", limit, () => {
    if not target.trial(host, 100, "200,200,200,200").sound { panic("the trial is wrong") }
  })

  timed("lines", limit, () => { _ = target.lines(host, 100) })
  timed("poem", limit, () => if not target.show(host).sound { panic("the poem isn't sound") })

  // Only the kept variant is left of each of the last three lines, so the whole search is made.
  timed(
    "597 withdrawals",
    forever,
    () => for i in 4..800 {
      if i % 4 != 0 { target.withdraw(poets[i / 200], 100, i % 4 + 1, i / 4 + 1) }
    },
  )

  timed("fits of the rest", limit, () => {
    page = target.fits(host, 100)
    if page.fits != List.filled_by<List<Int>>(200, i => [i + 1, 1, 1, 1]) or page.next is not none {
      panic("the fits are wrong")
    }
  })
}

fn main() {
  var server = start()
  circle = found_circle()

  // The server is killed between these two, to show that it's all really on the disk.
  largest = write_largest_stanzas(circle)
  _ = exec.stop(server, :kill, 0s)
  server = start()
  check_largest_stanzas(circle.host, largest)

  // With ordinary lines no reply may take a second. The longest lines only have to be answered.
  check_tied_poem(circle, "AAAA", [6, 5], 1s, i => {
    "Yüce dağ başında açan {rhyming_word(i)} olsun"
  })

  check_tied_poem(circle, "1111", [4, 4], 1s, _ => "Gidiyorum gündüz gece")
  check_tied_poem(circle, "AAAA", [1, 1], forever, i => {
    "{rhyming_word(i)} {"ş{if i % 2 == 0 { "-" } else { " " }}".repeat(95)}gül"
  })

  // One line in many spellings, each of 200 characters with its invisible ones.
  check_tied_poem(circle, "1111", [1, 1], forever, i => {
    "dağ {"ş{["-", " ", "\u{200b}"][i % 3]}".repeat(96)}gül\u{feff}"
  })

  // On Windows, :term is a kill.
  stopped = exec.stop(server, :term, 10s)
  if stopped is not :exited(0) and Process.system() is not :windows {
    panic("the server didn't stop cleanly")
  }
}
