# Notes

## Open questions about the spec
None.

## Rules that must always hold
1. A line that I wrote is never lost or altered, whoever writes after me or at the same moment.
   One that I withdraw myself doesn't count as lost.
2. A stanza is marked sound only when all four lines meet the meter, rhyme and repeat as its pattern
   asks, and have no tie that fails.
3. Every combination that fits is shown, and none that doesn't. No fit has a withdrawn variant, and
   every sound combination of the others is still listed.
4. A word or a part that ends both lines never passes for their rhyme. Setting a part aside never
   makes a rhyme.
5. Dotted and dotless I are never taken for each other, but for the two limits on passwords that README.md
   gives.
6. Only our host chooses the reading that we keep, and no later line changes it.
7. Nobody outside our circle reads or writes our poems, or learns of them from a count or a refusal.
8. A variant belongs to a stanza that exists, and its number means the same in every route. A line's
   variants, and a poem's stanzas, are numbered 1, 2, 3 with no hole.
9. What I'm told of my line's syllables, pauses, refrain, rhyme and tie is true of it.
10. While a join code is set, nobody gets an account without it.
11. The join code is never in a reply, the log or the saved data.
12. In a poem marked sound, every two kept lines with the same capital rhyme, and every two with the
    same digit are the same line.
13. Nothing written or kept in a later stanza changes an earlier one's fits, ties or soundness.
14. Keeping one stanza's reading never changes which variants another keeps.
15. Nobody but its poet withdraws a variant, and there's no undoing it.
16. A withdrawal never changes another variant's words or number.
17. A withdrawn variant is in no kept reading, and its words are no longer shown. The one exception is
    the first reply to a write that's repeated with its idempotency key.
18. Lines with the same letters, in order, never rhyme.
19. No rhyme, repeat or tie holds with a line that can't be sounded out.
20. The invisible characters U+200B to U+200F, U+2060 and U+FEFF never change how a line is judged.
21. An address that has used up its tries gets no account, and can't learn whether a code is right.

## Other rules
- A line that misses the meter is still kept. It never appears in a fit.
- A digit, a symbol, or a letter outside the Turkish alphabet (other than q, w and x) can't be sounded
  out, so its line meets no meter. The variant lists those as `unknown_characters`.
- An apostrophe or a single hyphen stays inside its word, so no pause falls there. Spaces, dashes (also
  typed as `--`), quotation marks and other common punctuation end a word. ‘ and ’ are apostrophes.
- â, î, ô and û count and rhyme as a, i, o and u.
- A new line of nothing but spaces, soft hyphens and those invisible characters gets 400. One that's
  already saved stays. They all count toward a line's 200 characters.
- A word that's set aside whole is shown in `refrain` without its hyphens.
- Soundness and ties aren't stored, so lines are always judged by today's rules and readings. A kept
  reading keeps its variants, though its mark may change when a rule or an earlier reading does.
- A write that's repeated with its idempotency key gets its first reply, with the ties of that time,
  and any words that have been withdrawn since.
- A tie says nothing of the meter, so it may hold though either line has the wrong count or pauses.
  Nor does it cover the lines of the variant's own stanza, which are in `rhymes` and `repeats`.
- A suffix isn't a refrain unless a hyphen makes it a part, so "geliyor" and "yazıyor" rhyme. "kâr"
  and "kar" are one word, since poets often leave off the circumflex.
- A line doesn't rhyme with itself, so a line that's repeated under a capital fails its tie.
- The host may keep a reading that isn't sound, and it's marked as not sound.
- A rewrite never replaces a line. No line can be edited, and no account can be edited or deleted.
- A withdrawn variant keeps its number, still counts toward the quotas, and may be named in
  `rewrites`. Its words stay in the saved data.
- Another member gets 403 `not_poet` for withdrawing a variant, even one that's withdrawn or kept.
- A poet who has left can't withdraw their variants, unless the host admits them again.
- A rhyme's letters may span words. Lines with different letters in the pattern may rhyme too.
- The same text sent twice makes two variants, unless the idempotency key is the same.
- A poem's title, meter and strength, and a stanza's pattern, are fixed once they're set.
- While a join code is set, it's checked before the name and password, so a sign-up whose `code` isn't
  text, or whose body can't be read, also gets 403 `bad_code`. Case, spaces and the way that an accent
  was typed all count.
- Every `bad_code` uses a try, even with no `code`. A right code uses none, even if the name or password
  is then refused, and nor does a 429. An IPv6 /48 counts as one address.
- A sign-up whose body is too large, or of a type that the server doesn't take, gets 413 or 415 and uses
  no try, whether or not any are left.
- Account names are kept and shown in Turkish lower case, so "Ilgın" is "ılgın" and not "ilgın".
  A name can't have an @, or an extra dot on an i that would make it read back as another name.
- A host adds a poet by name without asking them, and names may look alike, as with a Cyrillic "а".
- A member may leave. The host can't leave or hand over.
- Once a poet has left any circle, or been dismissed, repeating one of their earlier idempotency keys
  gets 409 `already_done` in place of the first reply.
- Someone outside a circle gets 404 for everything in it.
- An unreadable `from` on the lists of circles or poems gives the first page.
- A circle's name, a title or a line is one line of at most 200 characters. An account's name has at
  most 64 bytes, and no slash or invisible character. A meter has at most 16 parts, of 32 syllables
  each.
- A write past a quota gets 409, and nothing older is dropped to make room. The quotas are 100 circles
  for a host, 500 members and 1,000 poems in a circle, 100 stanzas in a poem, 200 variants of a line
  (50 by one poet), and 100,000 variants by one poet in all.
- A full line refuses further variants, even from a poet who has written none of them.
