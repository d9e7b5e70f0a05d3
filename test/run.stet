// Checks the built server for what a simulation can't show: real sockets and files, and the largest
// stanza and poem. It's run in an empty folder, with the program in PROGRAM and its address in URL.
import exec
import json { Json }
import settings
import unix
import web

data Login is Json { name: Text, password: Text }
data Joined is Json { token: Text }
data Named is Json { name: Text }
data Made is Json { id: Text }
data NewPoem is Json { title: Text, meter: List<Int>, patterns: List<Text> }
data Draft is Json { text: Text }
data Line is Json { variants: List<Draft> }
data Lines is Json { lines: List<Line> }
data Fits is Json { fits: List<List<Int>> }
data Reading is Json { sound: Bool }
data Stanza is Json { reading: Reading? }
data Poem is Json { stanzas: List<Stanza> }

// Starts the server, and waits until it says that it's ready.
fn start() -> exec.Child {
  program = settings.program("PROGRAM") else panic("PROGRAM isn't set")
  options = exec.Start { output: :pipe, error: :inherit, overrides: exec.any_environment() }
  :started(server) = exec.start(program, options) else panic("the server didn't start")
  if Exec.stream(server, :output)?.next() is none { panic("the server didn't start") }
  server
}

fn join(name: Str) -> web.Client {
  url = settings.url("URL") else panic("URL isn't set")
  var api = web.Client { site: web.site(url) }
  login = Login { name, password: "a long password" }
  token = api.post_json<Joined>("/join", json.encode(login)).token
  api.auth = web.bearer_from_secret(copy token, url)
  api
}

// A line of 200 characters and two syllables, with as many words or parts as can be.
fn longest_line(first: Str, last: Str, gap: Str) -> Text {
  "{first} {"ş{gap}".repeat(96)}{last}".pad_end(200)
}

// The first three lines rhyme, and the fourth only clashes with the third, behind their long
// refrain. So the search compares every two lines, and tries every choice of the first three.
const hardest = [("dağ", "gül"), ("dağ", "tül"), ("dağ", "kül"), ("yol", "kül")]
const sound = [("dağ", "gül"), ("dağ", "tül"), ("dağ", "kül"), ("dağ", "mül")]

data Target { circle: Text, poem: Text }

fn Target.write(self, poet: web.Client, stanza: Int, words: [(Str, Str)], gap: Str = " ") {
  for index, (first, last) in words {
    draft = json.encode(Draft { text: longest_line(first, last, gap) })
    _ = poet.post_json<Draft>(
      "/circles/{@circle}/poems/{@poem}/stanzas/{stanza}/lines/{index + 1}/variants",
      draft,
    )
  }
}

fn Target.count_fits(self, poet: web.Client, stanza: Int) -> Int {
  began = Clock.monotonic()
  page = poet.get_json<Fits>("/circles/{@circle}/poems/{@poem}/stanzas/{stanza}/fits?limit=200")
  Console.print("stanza {stanza}: {page.fits.size} fits in {Clock.monotonic() - began}")
  page.fits.size
}

fn main() {
  var server = start()
  host = join("ann")
  circle = host.post_json<Made>("/circles", json.encode(Named { name: "Âşıklar" })).id
  new = NewPoem { title: "Uzun", meter: [1, 1], patterns: List.filled(100, "aaaa") }
  poem = host.post_json<Made>("/circles/{circle}/poems", json.encode(new)).id
  target = Target { circle, poem }

  // Four poets fill the first three stanzas. Half of the third's lines have hyphens for spaces.
  for name in ["bo", "can", "dan", "ece"] {
    poet = join(name)
    _ = host.post_json<Made>("/circles/{circle}/members", json.encode(Named { name }))
    for i in 0..50 {
      target.write(poet, 1, hardest)
      target.write(poet, 2, sound)
      target.write(poet, 3, hardest, if i % 2 == 0 { "-" } else { " " })
    }
  }

  for stanza in 1..=100 {
    if stanza > 3 { target.write(host, stanza, sound) }
    choice = web.Request { method: "PUT", body: :json(`{"variants":[1,1,1,1]}`) }
    _ = host.request("/circles/{circle}/poems/{poem}/stanzas/{stanza}/reading", choice)
  }

  // It's all really on the disk.
  _ = exec.stop(server, :kill, 0s)
  server = start()
  lines = host.get_json<Lines>("/circles/{circle}/poems/{poem}/stanzas/1/lines").lines
  if lines.map(line => line.variants.size) != [200, 200, 200, 200] { panic("a variant is lost") }
  if [1, 2, 3].map(stanza => target.count_fits(host, stanza)) != [0, 200, 0] {
    panic("the fits are wrong")
  }

  stanzas = host.get_json<Poem>("/circles/{circle}/poems/{poem}").stanzas
  marks = stanzas.filter_map(stanza => stanza.reading?.sound)
  if marks != [false, true, false] + List.filled(97, true) { panic("the readings are wrong") }

  // On Windows, :term is a kill.
  stopped = exec.stop(server, :term, 10s)
  if stopped is not :exited(0) and Process.system() is not :windows {
    panic("the server didn't stop cleanly")
  }
}
