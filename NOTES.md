# Notes

## Open questions about the spec
None.

## Rules that must always hold
1. A line that I wrote is never lost or altered, whoever writes or withdraws another, after me or at
   the same moment. Nobody but me withdraws it, which doesn't count as losing it and can't be undone.
2. A variant belongs to a stanza that exists, and its number never changes and means the same in every
   route. A line's variants, and a poem's stanzas, are numbered 1, 2, 3 with no hole.
3. A stanza is marked sound only when all four lines meet the meter, rhyme and repeat as its pattern
   asks, and have no tie that fails. In a poem marked sound, every two kept lines with the same capital
   rhyme, and every two with the same digit are the same line.
4. Every sound combination of the variants that aren't withdrawn is listed as a fit, and no other is.
   A withdrawn variant is in no kept reading either, and its words are no longer shown, except to a
   write that's repeated with its idempotency key.
5. Repetition never passes for a rhyme. A word or a part that ends both lines isn't their rhyme,
   setting a part aside never makes one, and lines with the same letters, in order, never have one.
6. No rhyme, repeat or tie holds with a line that can't be sounded out.
7. Dotted and dotless I are never taken for each other, but for the two limits on passwords that
   README.md gives.
8. The invisible characters U+200B to U+200F, U+2060 and U+FEFF never change how a line is judged.
9. What I'm told of my line's syllables, pauses, refrain, rhyme and tie is true of it.
10. Only our host chooses the reading that we keep. No later line changes which variants it has, and
    nor does keeping another stanza's reading.
11. Nothing written or kept in a later stanza changes an earlier one's fits, ties or soundness.
12. Nobody outside our circle reads or writes our poems, or learns of them from a count or a refusal.
13. While a join code is set, nobody gets an account without it. An address that has used up its tries
    gets none even with it, and can't learn whether a code is right.
14. The join code is never in a reply, the log or the saved data.

## Other rules
These are the ones that SPEC.md and README.md don't give.

### Verse
- A symbol, or a letter outside the Turkish alphabet other than q, w and x, can't be sounded out.
- â, î, ô and û count and rhyme as a, i, o and u. So "kâr" and "kar" are one word, since poets often
  leave off the circumflex.
- Spaces, dashes (also typed as `--`), quotation marks and other common punctuation end a word. ‘ and ’
  are apostrophes. No pause falls at an apostrophe and no refrain begins there, so "ne eyleyim" and
  "n'eyleyim" rhyme.
- A suffix isn't a refrain unless a hyphen makes it a part. So "geliyor" and "yazıyor" rhyme, and
  "güllerde" and "yollarda" don't.
- A word that's set aside whole is shown in `refrain` without its hyphens.
- A rhyme's letters may span words. Lines with different letters in the pattern may rhyme too.
- A line doesn't rhyme with itself, so a line that's repeated under a capital fails its tie.
- A tie says nothing of the meter, so it may hold though either line has the wrong count or pauses.
  Nor does it cover the lines of the variant's own stanza, which are in `rhymes` and `repeats`.

### Poems, variants and readings
- A line that misses the meter is still kept, and the host may keep a reading that isn't sound.
- Soundness and ties aren't stored, so a kept reading's mark may change when a rule of the verse does.
- A poem's title, meter and strength, and a stanza's pattern, are fixed once they're set.
- A withdrawn variant may be named in `rewrites`. Its words stay in the saved data.
- Another member gets 403 `not_poet` for withdrawing a variant, even one that's withdrawn or kept.
- Nobody can withdraw the variants of a poet who has left, until the host admits that poet again.

### Accounts and circles
- While a join code is set, it's checked before the name and password, so a sign-up whose `code` is
  missing or isn't text, or whose body can't be read, also gets 403 `bad_code`. Case, spaces and the
  way that an accent was typed all count.
- A right code uses no try, even if the name or password is then refused. Nor does a 429, or the 413 or
  415 for a body that's too large or of the wrong type, which is sent whether or not any are left. An
  IPv6 /48 counts as one address.
- Account names are kept and shown in Turkish lower case, so "Ilgın" is "ılgın" and not "ilgın". A name
  has at most 64 bytes, and no @, slash or invisible character. Nor can it have an extra dot on an i
  that would make it read back as another name. No account can be edited or deleted.
- A host adds a poet by name without asking them, even one who has just left, and names may look
  alike, as with a Cyrillic "а". The host can't leave or hand over.
- Someone outside a circle gets the same reply as if it didn't exist. That's 404, unless the request is
  refused before the circle is looked for, as a bad query or body is with 400.

### Requests and limits
- A write that's repeated with its idempotency key gets its first reply, with the ties and `sound` mark
  of that time, and any words that have been withdrawn since. But once a poet has left any circle, or
  been dismissed, their earlier keys get 409 `already_done`. Another request under a used key gets 409
  `key_reused`, and the same text without the key makes another variant.
- An unreadable `from` gives the first page of circles or poems, and 400 for fits.
- A circle's name, a title or a line is one line of at most 200 characters, counting invisible ones,
  and isn't blank. A new line of nothing but spaces, soft hyphens and the invisible characters of rule
  8 gets 400 too, though saved data may have one. A title or a circle's name of only U+200B is accepted.
- A meter has at most 16 parts, of up to 32 syllables each.
- A write past a quota gets 409, and nothing older is dropped to make room. The quotas are 100 circles
  for a host, 500 members and 1,000 poems in a circle, 100 stanzas in a poem, 200 variants of a line
  (50 by one poet), and 100,000 variants by one poet in all. Withdrawn variants count, so a full line
  refuses every poet, even if it has nothing left on offer.
