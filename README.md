# Turkish Syllable Verse Circle

An HTTP service where a circle of poets writes Turkish folk-style poems together. Every rewrite of a
line is kept as a variant, unless its own poet withdraws it. The service finds the variants that meet
the meter and rhyme together in each four-line stanza, and the host chooses the reading that the
circle keeps. A rhyme or a repeated line can be carried through the whole poem.

## Running it
`stet build` writes the server to tmp/main. It listens on 127.0.0.1:8080 and saves its data in data/,
unless you set HOST, PORT or DATA.

**Set JOIN_CODE before others can reach the server,** or anyone can sign up and fill its memory, which
stops every circle from writing. With it set, `POST /join` needs a `code` that is exactly that text,
and otherwise gets 403 `bad_code`. Whoever has the code can still fill the memory, so choose one that
can't be guessed, and give it only to poets you trust. The server won't start with a code of fewer
than 16 characters, even an empty one. Changing it leaves accounts, sessions and logging in alone.

An address has 20 tries at the code, and gets one back every 30 seconds. Each `bad_code` uses one, and a
right code uses none. With none left, `POST /join` gets 429 `too_many`, even with the right code. A
restart resets the count. Behind a proxy, set STET_BEHIND_PROXY to `https` or `http`, or every caller
shares the proxy's tries.

While it runs without a code:

```sh
field() { python3 -c "import json, sys; print(json.load(sys.stdin)['$1'])"; }
token=$(curl -s 127.0.0.1:8080/join --json '{"name":"Ilgın","password":"a long password"}' | field token)
call() { path=$1; shift; curl -s -w '\n' -H "Authorization: Bearer $token" "127.0.0.1:8080$path" "$@"; }

circle=/circles/$(call /circles --json '{"name":"Âşıklar"}' | field id)
poem=$circle/poems/$(call $circle/poems --json '{"title":"Mani","meter":[4,3],"patterns":["aaxa"]}' | field id)
stanza=$poem/stanzas/1

call $stanza/lines/1/variants --json '{"text":"Bahçelerde su olsun"}'
call $stanza/lines/1/variants --json '{"text":"Bahçelerde gül olsun","rewrites":1}'
call $stanza/lines/2/variants --json '{"text":"Dallarında tül olsun"}'
call $stanza/lines/3/variants --json '{"text":"Sen gelince sevdiğim"}'
call $stanza/lines/4/variants --json '{"text":"Dertlerimiz kül olsun"}'

call $stanza/fits                                           # {"fits":[[2,1,1,1]],"next":null}
call $stanza/reading -X PUT --json '{"variants":[2,1,1,1]}' # {"sound":true,…}

call $stanza/lines/1/variants/1 -X DELETE
call $stanza/lines                                          # …{"number":1,"withdrawn":true},…
```

## A koşma from start to end
The capital B carries one rhyme, the ayak, through both stanzas. This goes on in the same circle.

```sh
poem=$circle/poems/$(call $circle/poems --json '{"title":"Koşma","meter":[6,5],"patterns":["aBaB","cccB"]}' | field id)
add() { call $poem/stanzas/$1/lines/$2/variants --json "{\"text\":\"$3\"}"; }
keep() { call $poem/stanzas/$1/reading -X PUT --json "{\"variants\":[$2]}"; }

add 1 1 "Yüce dağ başında eriyor karlar"
add 1 2 "Bizim bahçemizde açan gül olsun"
add 1 3 "Gurbet ellerinde bekleşir yârlar"
add 1 4 "Yârin saçlarında ince tül olsun"
keep 1 1,1,1,1                             # {"sound":true,…}

add 2 1 "Sabahın yelleri eser serince"     # {…,"tie":null}
add 2 2 "Gönlüm şenleniyor seni görünce"
add 2 3 "Dertlerim dağılır yüzün gülünce"
add 2 4 "Dağların yolları bize düz olsun"  # {…,"tie":{"stanza":1,"line":2,"holds":false,"refrain":"olsun","ending":""}}
add 2 4 "Eski dertlerimiz yanıp kül olsun" # {…,"tie":{"stanza":1,"line":2,"holds":true,"refrain":"olsun","ending":"ül"}}

call $poem/stanzas/2/fits                  # {"fits":[[1,1,1,2]],"next":null}
keep 2 1,1,1,2                             # {"sound":true,…}
call $poem | field sound                   # True
```

## Routes
C is `/circles/:circle`, P is `C/poems/:poem` and S is `P/stanzas/:stanza`. Stanzas, lines and each
line's variants are numbered from 1.

| Route | Who | What it does |
|-|-|-|
| `POST /join`, `POST /login` | anyone | Takes `name` and `password`, and returns a `token`. Joining also takes the `code`, if one is set |
| `POST /logout` | signed in | Ends the session |
| `POST /circles` | signed in | Founds a circle with a `name`. Its founder is its host |
| `GET /circles` | signed in | Lists your circles |
| `GET C` | member | Shows the circle and its members |
| `POST C/members` | host | Adds the account with this `name` |
| `DELETE C/members/:member` | host, or that member | Removes a member, by id. Their lines stay |
| `POST C/poems` | host | Starts a poem with a `title`, a `meter`, a list of `patterns` (one for each stanza) and an optional `strength` |
| `GET C/poems` | member | Lists the poems |
| `GET P` | member | Shows the poem, with each stanza's kept reading, and whether it's all `sound` |
| `POST P/stanzas` | host | Adds a stanza with this `pattern` |
| `POST S/lines/:line/variants` | member | Adds a variant with this `text`, and says how it scans and what its `tie` is. `rewrites` may name the variant that it came from |
| `DELETE S/lines/:line/variants/:number` | its poet | Withdraws a variant for good. Any other member gets 403 `not_poet` |
| `GET S/lines` | member | Shows every variant of the four lines |
| `GET S/fits` | member | Lists the sound combinations, each as four variant numbers |
| `GET S/trial?variants=2,1,1,1` | member | Says whether a combination is sound, and why |
| `PUT S/reading` | host | Keeps these four `variants`, in place of any earlier choice |

The lists of circles, poems and fits take a `limit` of up to 200, and `from`, which is the last page's
`next`. A write that repeats an `idempotency-key` header is only done once. An error has an `error`
code and a `message`.

A withdrawn variant keeps its place in `S/lines`, as just `{"number":1,"withdrawn":true}`, and is in
no fit. Trying or keeping it gets 422 `withdrawn_variant`, or `unknown_variant` if another of the four
was never written. A variant that's in the kept reading can't be withdrawn, and gets 409 `in_reading`,
until the host keeps a reading without it.

## How verse is judged
- **Meter.** `[6,5]` means eleven syllables, with a pause after the sixth that has to fall between
  words. Each vowel is a syllable.
- **Pattern.** In `"abab"` or `"aaxa"`, every two lines with the same letter have to rhyme, and a line
  marked `x` is free. A small letter only means something inside its stanza. A capital from A to Z,
  other than X, asks for a rhyme through the whole poem, and `B` has nothing to do with `b`. A digit
  from 1 to 9 asks for the same line through the whole poem, as in `"a1a1"`, and not for a rhyme.
- **Parts.** A word's parts are its runs of letters between single visible hyphens. An apostrophe or a
  soft hyphen divides nothing. No pause falls at a single hyphen.
- **Refrain.** If both lines end in the same word, ignoring hyphens, it's set aside. Failing that, if
  they end in the same part, that's set aside. This is repeated on what's left until neither applies.
  If what's then left of both has the same letters in the same order, it's set aside too, as one run.
  `refrain` shows what was set aside, in the line's order, with a space between each. So "geldi
  yavaş-yavaş" and "uçar yavaş yavaş" have the refrain "yavaş yavaş", and "bende her şey var" and
  "bende herşey var" have "bendeherşey var".
  One limit is that a word is only compared with a word, and a part with a part. So "su-olsun" and
  "tül ol-sun" have no refrain, and rhyme on "olsun". Another is that the text can't tell a slip from
  a pun like "güle naz" and "gülen az". So in lines that differ elsewhere, "her şey" and "herşey" rhyme.
- **Rhyme.** The last letters before the refrain have to match: one if the `strength` is `half`, two
  if it's `full` (the default), and three if it's `rich`.
- **Repeat.** Two lines are the same if they have the same letters in the same order, so that setting
  their refrain aside leaves nothing of either. A trial or a kept reading lists its own pairs of
  letters in `rhymes`, and of digits in `repeats`.
- **Tie.** A line answers to those with its capital or digit in the kept readings of all earlier
  stanzas, sound or not. A variant's `tie` is null if there are none. Otherwise it has the `stanza`
  and `line` of the first that it fails against, and `holds` is false. If it fails against none, it
  names the first of them, and `holds` is true. A capital's tie also has their `refrain` and `ending`.
- **Sound.** A combination is sound, and a fit, if its lines meet the meter, its `rhymes` and
  `repeats` pass, and no tie fails. A poem is sound if every stanza has a kept reading that is. The
  host may keep and change readings in any order. Later stanzas keep their variants, and are judged
  again at once.
- **Letters.** Case is ignored the Turkish way, so I is ı and İ is i.
- **Pasted lines.** A line is judged as if the invisible characters U+200B to U+200F, U+2060 and U+FEFF
  weren't there, even inside a word. So a zero-width space makes no pause. The line is still stored and
  shown as it was sent.
- **Unknown characters.** A line that has `unknown_characters`, such as a digit or é, can't be sounded
  out. It's accepted and may be kept, but it meets no meter, rhymes with no line, and is the same as no
  line, even its own copy. Any `refrain` and `ending` with it are "".

NOTES.md has the finer points and any open question.

## Other limits
- The wait after wrong passwords, and the check that a password isn't the name, may take ı for i. So
  wrong passwords for "Ilgın" can delay "İlgin" at the same address, and "Yıldırım" can't have the
  password "yildirim". The accounts themselves stay apart.
- Data that's cut short after a crash may open with lines missing, so copy it only after a clean stop.

## What's proved and what's tested
The proofs trust the library's store and sign-in, and say nothing of a call that panics.

### Proved of the verse
A letter or dash that was typed as two characters, such as `--`, is first made into one, and that step
is only tested.
- A line's words are the letters between its spaces and punctuation, in order, and a word's parts are
  those between its hyphens. Every character that can't be sounded out is reported.
- Two lines that differ only in those invisible characters are read alike, so they're judged alike.
- I and ı are one letter, and İ and i (or Î and î) are another.
- A line has as many syllables as vowels, and meets the meter exactly when its count is right, each
  pause is between words, and it has no character that can't be sounded out.
- Two lines rhyme exactly as described above. Lines with the same letters, in order, never rhyme, and
  one that ends in ı never rhymes with one that ends in i.
- Adding the same word to both lines after a space never makes a rhyme, whatever hyphens it has inside.
  Nor does adding the same part, after a hyphen or a space. A word that's joined on in any other way
  can make one: "su'olsun" and "su-ol-sun" each rhyme with "tül olsun".
- Setting a part aside never makes a rhyme between lines that wouldn't rhyme otherwise.
- What a poet is told is true of the text that's shown: its syllables, each missed pause, its unknown
  characters and `meets_meter`, the refrain and ending of each two lines that have to rhyme, and
  whether each two are the same that have to be.
- Two lines count as the same exactly when they have the same letters, in order, and both can be
  sounded out.
- No rhyme, repeat or tie holds with a line that can't be sounded out, and no refrain or ending is shown.
- A tie names the line described above, and its `holds`, `refrain` and `ending` are true of the two.
- A reading is marked sound exactly when its four lines meet the meter, rhyme and repeat as their
  pattern asks, and agree with every earlier line that they answer to.

### Proved of the stored data
These hold for every route, and are also checked on every write.
- A variant is never removed, and its only change is to be withdrawn, for good and by its own poet.
- A poem's form is never changed or removed.
- A variant is signed by a member, and is in one of the four lines of a stanza that exists. A rewrite
  comes from an earlier variant of its line.
- A line's variants, and a poem's stanzas, are numbered 1, 2, 3 with no hole.
- Only the host sets a reading, and it names variants that its stanza has. None of them is withdrawn,
  then or while it's kept.
- Only the host starts a poem, adds a stanza, or admits or dismisses a member. The host stays.

The rules look at what a write changes, so nothing checks rows that were saved before a rule was.

### Proved of the replies
These are about the function that each route calls, from its inputs to the value that it returns. They
don't cover a write that's repeated with its idempotency key. That gets its first reply again, which
may have old ties, an old `sound` mark, or words that have since been withdrawn.
- A member's line for a stanza that exists is accepted, unless it rewrites a variant that doesn't. It's
  stored as it was sent, under the number that its poet is told, and nothing else changes. One that's
  blank or too long is refused before that, and a quota can still refuse it afterward.
- A withdrawal is accepted exactly when a member asks it of their own variant, and that isn't in the
  kept reading. It marks that variant and changes no other, nor any reading. A refused one changes
  nothing.
- A member is shown every variant of a stanza, each under the number that it's stored by. Of one that's
  withdrawn, they're only shown that it is.
- The pages of fits have only sound combinations of variants that aren't withdrawn, in order, and skip
  none. A cursor reads back as the first fit of the next page.
- A trial and a kept reading show the variants that were chosen, and are marked sound exactly when
  those are a fit. The host's choice is accepted exactly when its four variants exist and aren't
  withdrawn, and is stored as given. No trial or reading shows a withdrawn variant.
- A poem is shown with its stored title and form, and with every stanza and its kept reading. It's
  marked sound exactly when each stanza has a reading that is.
- In a poem marked sound, every two kept lines with the same capital rhyme, and every two with the same
  digit are the same line.
- Each tie that's shown, and each fit, goes by the readings that are kept in the earlier stanzas.
- A variant or a reading in a later stanza, or in another poem, makes no difference to a stanza's
  lines, ties, fits, trials or kept reading (src/privacy.stet).
- Keeping a reading changes nothing else that's stored, so every other stanza keeps its variants.

### Proved of privacy
- A circle's stored rows are only opened for one of its members, or to check the rules.
- A circle's variants and readings make no difference to what an outsider gets, even as a refusal,
  when they ask any circle for a stanza's lines, fits, trial or kept reading (src/privacy.stet).

### Proved of joining
- The check of a code passes exactly when none is set, or the one that was sent is the same, byte for
  byte. Only `POST /join` calls the sign-up in the library, and only after that check has passed.
- While a code is set, `POST /join` only checks one after the library has granted a try, and only gives
  that back if the check passed.

### Only tested
- Reading JOIN_CODE and a request's `code`, and passing those to the check. That the code stays out of
  replies, the log and the saved data.
- That the tries are counted by address, how many there are and when they come back, and that a right
  code uses none.
- Composing letters and dashes that were typed as two characters, and refusing a line that shows nothing.
- That account names keep the two I's apart, and that the name a poet is shown by leads back to their
  own account.
- Reading a request's path, query and body, passing those to the proved functions, and writing the
  JSON. Generated actions on the whole server are compared with a plain model (src/model.tests).
- Which status and code a refusal has.
- The order of a poem's stanzas, the poet's name on a new variant, and the routes for accounts,
  circles, members, listing poems and making poems and stanzas, beyond the rules on the data.
- That an outsider learns nothing from the other replies, or of a circle's other rows. The access test
  tries every route. Another test compares what a poet who has left is sent, with and without the
  circle's later writes. Nothing checks how long a reply takes.
- Writes at the same time, crashes, power loss and a full disk.
- The quotas, which are checked on every write, and that a withdrawn variant counts toward them.
- Which marks a pattern may have.
- How long the search for fits takes. With 200 variants of each line it's under 0.1 s, or about 0.5 s
  if every variant has a hundred words or parts. In the last of 100 tied stanzas it's about 0.1 s, or
  about 0.6 s with such lines. Showing a whole poem of 100 tied stanzas can take about 1.3 s, if its
  lines are of symbols that are costly to compose.
