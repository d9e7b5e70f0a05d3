# Turkish Syllable Verse Circle

This is an HTTP service where a circle of poets writes Turkish folk-style poems together. Such a poem
is made of four-line stanzas, with a set count of syllables, set pauses and a pattern of rhymes. The
poets rewrite its lines as they like, and the service works out which of their versions go together.

- A **variant** is one poet's wording of one line. Every rewrite is kept as a new variant, beside the
  others, unless its own poet withdraws it.
- A **reading** is a choice of one variant for each of a stanza's four lines. The circle's founder is
  its **host**, and chooses the reading that the circle keeps.
- A **fit** is a reading that's **sound**, which means that its lines meet the meter and rhyme as the
  poem asks.
- A **mani** is a poem of one stanza, with seven syllables to a line. Its first, second and fourth
  lines rhyme.
- A **koşma** is a poem of several stanzas, with eleven syllables to a line. One rhyme, the ayak, comes
  back at the end of every stanza.

## Building and starting it
```sh
stet build
tmp/main
```

The server listens on 127.0.0.1:8080 and saves its data in data/, unless you set HOST, PORT or DATA.

**Set JOIN_CODE before others can reach the server,** or anyone can sign up and fill its memory, which
stops every circle from writing. [The join code](#the-join-code) has the details.

## Writing a mani
Run this in another terminal, against a new server that has no join code. It needs curl and Python.
A poet signs up, founds a circle and starts a poem. The meter `[4,3]` asks for four syllables, a pause
and three more, and the pattern `aaxa` leaves only the third line free of the rhyme. Her first try at
line 1 doesn't rhyme, so she rewrites it, keeps the one fit, and withdraws the first try.

```sh
field() { python3 -c "import json, sys; print(json.load(sys.stdin)['$1'])"; }
token=$(curl -s 127.0.0.1:8080/join --json '{"name":"Ilgın","password":"a long password"}' | field token)
call() { route=$1; shift; curl -s -w '\n' -H "Authorization: Bearer $token" "127.0.0.1:8080$route" "$@"; }

circle=/circles/$(call /circles --json '{"name":"Âşıklar"}' | field id)
poem=$circle/poems/$(call $circle/poems --json '{"title":"Mani","meter":[4,3],"patterns":["aaxa"]}' | field id)
stanza=$poem/stanzas/1

call $stanza/lines/1/variants --json '{"text":"Bahçelerde su olsun"}'
call $stanza/lines/1/variants --json '{"text":"Bahçelerde gül olsun","rewrites":1}'
call $stanza/lines/2/variants --json '{"text":"Dallarında tül olsun"}'
call $stanza/lines/3/variants --json '{"text":"Sen gelince sevdiğim"}'
call $stanza/lines/4/variants --json '{"text":"Dertlerimiz kül olsun"}'

call $stanza/fits                                           # {"fits":[[2,1,1,1]],"next":null}
call $stanza/reading -X PUT --json '{"variants":[2,1,1,1]}' # {"sound":true,…}

call $stanza/lines/1/variants/1 -X DELETE
call $stanza/lines                                          # …{"number":1,"withdrawn":true},…
```

## Writing a koşma
This goes on in the same terminal. The capital B carries the ayak through both stanzas, so the last
line of the second has a **tie** to the lines that were kept in the first, and has to rhyme with them.

```sh
poem=$circle/poems/$(call $circle/poems --json '{"title":"Koşma","meter":[6,5],"patterns":["aBaB","cccB"]}' | field id)
add() { call $poem/stanzas/$1/lines/$2/variants --json "{\"text\":\"$3\"}"; }
keep() { call $poem/stanzas/$1/reading -X PUT --json "{\"variants\":[$2]}"; }

add 1 1 "Yüce dağ başında eriyor karlar"
add 1 2 "Bizim bahçemizde açan gül olsun"
add 1 3 "Gurbet ellerinde bekleşir yârlar"
add 1 4 "Yârin saçlarında ince tül olsun"
keep 1 1,1,1,1                             # {"sound":true,…}

add 2 1 "Sabahın yelleri eser serince"     # {…,"tie":null}
add 2 2 "Gönlüm şenleniyor seni görünce"
add 2 3 "Dertlerim dağılır yüzün gülünce"
add 2 4 "Dağların yolları bize düz olsun"  # {…,"tie":{"stanza":1,"line":2,"holds":false,"refrain":"olsun","ending":""}}
add 2 4 "Eski dertlerimiz yanıp kül olsun" # {…,"tie":{"stanza":1,"line":2,"holds":true,"refrain":"olsun","ending":"ül"}}

call $poem/stanzas/2/fits                  # {"fits":[[1,1,1,2]],"next":null}
keep 2 1,1,1,2                             # {"sound":true,…}
call $poem | field sound                   # True
```

## The join code
With JOIN_CODE set, `POST /join` needs a `code` that is exactly that text, and otherwise gets 403
`bad_code`. Whoever has the code can still fill the memory, so choose one that can't be guessed, and
give it only to poets you trust. The server won't start with a code of fewer than 16 characters, even
an empty one. Changing it leaves accounts, sessions and logging in alone.

An address has 20 tries at the code, and gets one back every 30 seconds. Each `bad_code` uses one, and a
right code uses none. With none left, `POST /join` gets 429 `too_many`, even with the right code. A
restart resets the count. Behind a proxy, set STET_BEHIND_PROXY to `https` or `http`, or every caller
shares the proxy's tries.

## Routes
C is `/circles/:circle`, P is `C/poems/:poem` and S is `P/stanzas/:stanza`. Stanzas, lines and each
line's variants are numbered from 1. A caller who is signed in sends their token in the header
`Authorization: Bearer`.

| Route | Who | What it does |
|-|-|-|
| `GET /healthz` | anyone | Answers 200 while the server is up |
| `POST /join`, `POST /login` | anyone | Takes `name` and `password`, and returns a `token`. A new password needs at least 8 characters, and joining also takes the `code`, if one is set |
| `POST /logout` | signed in | Ends the session |
| `POST /circles` | signed in | Founds a circle with a `name`. Its founder is its host |
| `GET /circles` | signed in | Lists your circles |
| `GET C` | member | Shows the circle and its members |
| `POST C/members` | host | Adds the account with this `name` |
| `DELETE C/members/:member` | host, or that member | Removes a member, by id. Their lines stay |
| `POST C/poems` | host | Starts a poem with a `title`, a `meter`, a list of `patterns` (one for each stanza) and an optional `strength` |
| `GET C/poems` | member | Lists the poems |
| `GET P` | member | Shows the poem, with each stanza's kept reading, and whether it's all `sound` |
| `POST P/stanzas` | host | Adds a stanza with this `pattern` |
| `POST S/lines/:line/variants` | member | Adds a variant with this `text`, and says how it scans and what its `tie` is. `rewrites` may name the variant that it came from |
| `DELETE S/lines/:line/variants/:number` | its poet | Withdraws a variant for good. Any other member gets 403 `not_poet` |
| `GET S/lines` | member | Shows every variant of the four lines |
| `GET S/fits` | member | Lists the sound combinations, each as four variant numbers |
| `GET S/trial?variants=2,1,1,1` | member | Says whether a combination is sound, and why |
| `PUT S/reading` | host | Keeps these four `variants`, in place of any earlier choice |

The lists of circles, poems and fits take a `limit` of up to 200, and `from`, which is the last page's
`next`. An error has an `error` code and a `message`.

A write that repeats an `idempotency-key` header is only done once. A key lasts a day, and after that
the same write is done again.

A withdrawn variant keeps its place in `S/lines`, as just `{"number":1,"withdrawn":true}`, and is in
no fit. Trying or keeping it gets 422 `withdrawn_variant`, or `unknown_variant` if another of the four
was never written. A variant that's in the kept reading can't be withdrawn, and gets 409 `in_reading`,
until the host keeps a reading without it.

## How verse is judged
- **Meter.** `[6,5]` means eleven syllables, with a pause after the sixth that has to fall between
  words. Each vowel is a syllable.
- **Pattern.** In `"abab"` or `"aaxa"`, every two lines with the same letter have to rhyme, and a line
  marked `x` is free. A small letter only means something inside its stanza. A capital from A to Z,
  other than X, asks for a rhyme through the whole poem, and `B` has nothing to do with `b`. A digit
  from 1 to 9 asks for the same line through the whole poem, as in `"a1a1"`, and not for a rhyme. A
  line that's repeated under a digit is what poets call the nakarat.
- **Parts.** A word's parts are its runs of letters between single visible hyphens. An apostrophe or a
  soft hyphen divides nothing. No pause falls at a single hyphen.
- **Refrain.** The `refrain` is the redif, the words that two lines both end in after their rhyme.
  If both lines end in the same word, ignoring hyphens, it's set aside. Failing that, if they end in
  the same part, that's set aside. This is repeated on what's left until neither applies.
  If what's then left of both has the same letters in the same order, it's set aside too, as one run.
  `refrain` shows what was set aside, in the line's order, with a space between each. So "geldi
  yavaş-yavaş" and "uçar yavaş yavaş" have the refrain "yavaş yavaş", and "bende her şey var" and
  "bende herşey var" have "bendeherşey var".
  One limit is that a word is only compared with a word, and a part with a part. So "su-olsun" and
  "tül ol-sun" have no refrain, and rhyme on "olsun". Another is that the text can't tell a slip from
  a pun like "güle naz" and "gülen az". So in lines that differ elsewhere, "her şey" and "herşey" rhyme.
- **Rhyme.** The last letters before the refrain have to match: one if the `strength` is `half`, two
  if it's `full` (the default), and three if it's `rich`. The letters that do match are the `ending`.
- **Repeat.** Two lines are the same if they have the same letters in the same order, so that setting
  their refrain aside leaves nothing of either. A trial or a kept reading lists its own pairs of
  letters in `rhymes`, and of digits in `repeats`.
- **Tie.** A line answers to those with its capital or digit in the kept readings of all earlier
  stanzas, sound or not. A variant's `tie` is null if there are none. Otherwise it has the `stanza`
  and `line` of the first that it fails against, and `holds` is false. If it fails against none, it
  names the first of them, and `holds` is true. A capital's tie also has their `refrain` and `ending`.
- **Sound.** A combination is sound, and a fit, if its lines meet the meter, its `rhymes` and
  `repeats` pass, and no tie fails. A poem is sound if every stanza has a kept reading that is. The
  host may keep and change readings in any order. Later stanzas keep their variants, and are judged
  again at once.
- **Letters.** Case is ignored the Turkish way, so I is ı and İ is i.
- **Pasted lines.** A line is judged as if the invisible characters U+200B to U+200F, U+2060 and U+FEFF
  weren't there, even inside a word. So a zero-width space makes no pause. The line is still stored and
  shown as it was sent.
- **Unknown characters.** A line that has `unknown_characters`, such as a digit or é, can't be sounded
  out. It's accepted and may be kept, but it meets no meter, rhymes with no line, and is the same as no
  line, even its own copy. Any `refrain` and `ending` with it are "".

NOTES.md has the finer points and any open question.

## Other limits
- The wait after wrong passwords, and the check that a password isn't the name, may take ı for i. So
  wrong passwords for "Ilgın" can delay "İlgin" at the same address, and "Yıldırım" can't have the
  password "yildirim". The accounts themselves stay apart.
- Data that's cut short after a crash may open with lines missing, so copy it only after a clean stop.

## What's proved and what's tested
`stet prove` checks the proofs, and `stet test --scripts` runs the tests. The proofs trust the library's
store and sign-in, and say nothing of a call that panics. Those about replies cover what a route works
out, and not how it reads the request or writes the JSON. Nor do they cover the old reply that a
repeated idempotency key gets.

### Proved
- **Lines are judged as described above,** once a letter or dash that was typed as two characters
  has been made one, which is only tested. That covers their words, syllables, pauses, unknown
  characters, refrains, rhymes, repeats and ties, and what a poet is told of those. The invisible
  characters change nothing, and I and ı are never taken for İ and i.
- **Plain repetition makes no rhyme.** Lines with the same letters never rhyme. Adding the same word
  to two lines after a space, or the same part after a hyphen or a space, never makes a rhyme, and
  nor does setting a part aside. A word that's joined on in another way can: "su'olsun" and
  "su-ol-sun" each rhyme with "tül olsun".
- **A reading or a poem is marked sound exactly when it is.** In a sound poem, every two kept lines
  with the same capital rhyme, and every two with the same digit are the same line.
- **The pages of fits** have every sound reading of the variants that aren't withdrawn, in order,
  and no other.
- **No line is lost.** A member's line is stored as it was sent, whatever others wrote first, if
  it's valid and within the quotas. It's shown under the number that its poet was told, and numbers
  have no holes. Its only change is to be withdrawn, for good, which just its poet can do, and only
  while it isn't in the kept reading. It's then shown only as withdrawn, and can't be tried or kept.
- **The host decides.** Only the host starts a poem, adds a stanza, keeps a reading, or admits or
  dismisses a member, and the host stays. A poem's form never changes. The host may keep any four
  variants that aren't withdrawn, and the poem then shows those. Writing or withdrawing a variant
  changes no kept reading, and keeping one changes no other.
- **A stanza doesn't depend on later ones.** The variants and readings of later stanzas and other
  poems make no difference to its lines, ties, fits, trials or kept reading.
- **Outsiders can't read a circle's lines.** Its data is only opened for a member, or to check the
  rules. Its variants and readings make no difference to what an outsider gets, even as a refusal,
  when they ask for a stanza's lines, fits, trial or kept reading.
- **Joining takes the code.** If one is set, no account is made until the code that was read from
  the request matches it byte for byte. Each check takes a try, which only a right code gets back.

The rules on who may change what are also checked on every write. Nothing checks data that was saved
before a rule was made.

### Only tested
- Reading requests and JOIN_CODE, writing JSON, and the status and code of each refusal are only
  tested. Generated actions on the whole server are compared with a plain model.
- So are making one character of a letter or dash that was typed as two, such as `--`, and the limits
  on lines, titles and patterns.
- So are the quotas, the order of a poem's stanzas, the poet's name on a new variant, and the rest of
  the routes for accounts, circles, members and poems. That includes keeping the two I's apart in names.
- Tests check how many tries an address has and when they come back, and that the code stays out of
  replies, the log and the saved data.
- Tests try every route as an outsider, to check that they learn nothing from the other replies or of
  a circle's other data. Nothing checks whether a reply's timing gives something away.
- Tests cover writes at the same time, crashes, power loss and a full disk.
- Speed is only measured. With 200 variants of each line, finding the fits takes about 0.1 s or less,
  even in the last of 100 tied stanzas, or about 0.6 s if every line has a hundred words or parts.
  Showing a poem of 100 tied stanzas can take about 1.3 s, if its lines are of symbols that are costly
  to compose.
