# Turkish Syllable Verse Circle

An HTTP service where a circle of poets writes Turkish folk-style poems together. Every rewrite of a
line is kept as a variant. The service finds the variants that meet the meter and rhyme together in
each four-line stanza, and the host chooses the reading that the circle keeps.

## Running it
`stet build` writes the server to tmp/main. It listens on 127.0.0.1:8080 and saves its data in data/,
unless you set HOST, PORT or DATA. While it runs:

```sh
field() { python3 -c "import json, sys; print(json.load(sys.stdin)['$1'])"; }
token=$(curl -s 127.0.0.1:8080/join --json '{"name":"Ilgın","password":"a long password"}' | field token)
call() { path=$1; shift; curl -s -w '\n' -H "Authorization: Bearer $token" "127.0.0.1:8080$path" "$@"; }

circle=/circles/$(call /circles --json '{"name":"Âşıklar"}' | field id)
poem=$circle/poems/$(call $circle/poems --json '{"title":"Mani","meter":[4,3],"patterns":["aaxa"]}' | field id)
stanza=$poem/stanzas/1

call $stanza/lines/1/variants --json '{"text":"Bahçelerde su olsun"}'
call $stanza/lines/1/variants --json '{"text":"Bahçelerde gül olsun","rewrites":1}'
call $stanza/lines/2/variants --json '{"text":"Dallarında tül olsun"}'
call $stanza/lines/3/variants --json '{"text":"Sen gelince sevdiğim"}'
call $stanza/lines/4/variants --json '{"text":"Dertlerimiz kül olsun"}'

call $stanza/fits                                           # {"fits":[[2,1,1,1]],"next":null}
call $stanza/reading -X PUT --json '{"variants":[2,1,1,1]}' # {"sound":true,…}
```

## Routes
C is `/circles/:circle`, P is `C/poems/:poem` and S is `P/stanzas/:stanza`. Stanzas, lines and each
line's variants are numbered from 1.

| Route | Who | What it does |
|-|-|-|
| `POST /join`, `POST /login` | anyone | Takes `name` and `password`, and returns a `token` |
| `POST /logout` | signed in | Ends the session |
| `POST /circles` | signed in | Founds a circle with a `name`. Its founder is its host |
| `GET /circles` | signed in | Lists your circles |
| `GET C` | member | Shows the circle and its members |
| `POST C/members` | host | Adds the account with this `name` |
| `DELETE C/members/:member` | host, or that member | Removes a member, by id. Their lines stay |
| `POST C/poems` | host | Starts a poem with a `title`, a `meter`, a list of `patterns` (one for each stanza) and an optional `strength` |
| `GET C/poems` | member | Lists the poems |
| `GET P` | member | Shows the poem, with each stanza's kept reading |
| `POST P/stanzas` | host | Adds a stanza with this `pattern` |
| `POST S/lines/:line/variants` | member | Adds a variant with this `text`, and says how it scans. `rewrites` may name the variant that it came from |
| `GET S/lines` | member | Shows every variant of the four lines |
| `GET S/fits` | member | Lists the sound combinations, each as four variant numbers |
| `GET S/trial?variants=2,1,1,1` | member | Says whether a combination is sound, and why |
| `PUT S/reading` | host | Keeps these four `variants`, in place of any earlier choice |

The lists of circles, poems and fits take a `limit` of up to 200, and `from`, which is the last page's
`next`. A write that repeats an `idempotency-key` header is only done once. An error has an `error`
code and a `message`.

## How verse is judged
- **Meter.** `[6,5]` means eleven syllables, with a pause after the sixth that has to fall between
  words. Each vowel is a syllable.
- **Pattern.** In `"abab"` or `"aaxa"`, every two lines with the same letter have to rhyme, and a line
  marked `x` is free.
- **Rhyme.** The whole words that end both lines are their refrain, and are set aside. Then their last
  letters have to match: one if the `strength` is `half`, two if it's `full` (the default), and three
  if it's `rich`.
- **Letters.** Case is ignored the Turkish way, so I is ı and İ is i.

NOTES.md has the finer points and the open questions.

## What's proved and what's tested
Proved:
- A line has as many syllables as vowels, and meets the meter exactly when its count is right, each
  pause is between words, and it has no character that can't be sounded out.
- Two lines rhyme exactly as described above. Adding the same word to both never makes a rhyme, and
  no line rhymes with itself.
- A reading is marked sound exactly when the four lines that it shows meet the meter and rhyme.
- The search for fits returns only sound combinations, in order, and skips none.
- When a line's characters are read, I and ı are one letter, and İ and i (or Î and î) are another.
- No route changes or removes a variant, or a poem's form. Only the host sets a reading, and it names
  variants that its stanza has. These rules are also checked on every write.
- A circle's stored rows are only opened for one of its members, or to check those rules.

The proofs trust the library's store and sign-in. These are only tested:
- Splitting text into words, and joining letters that were typed as two characters.
- Keeping the two I's apart in account names.
- Saving a line as it was sent, and fetching, numbering and paging the right variants for a request.
- Writes at the same time, crashes, power loss and a full disk.
- The quotas, which are checked on every write. The hardest stanza that we could build within them
  takes about 1.5 s to search.
