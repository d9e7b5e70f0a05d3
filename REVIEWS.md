# Reviews

## 2027-01-07, at 67fbe32
**No bug found.** All of this was tried on the built server.

- 13,500 random writes, withdrawals and keeps in 150 tied poems, against a separate model written from
  README.md. Lines, ties, pages of fits and soundness all agreed, and were the same after a kill.
- Odd text (both I's, split accents, hyphens, dashes, apostrophes, invisible characters), odd names,
  bad JSON, and numbers and cursors at their limits.
- A stranger, a dismissed poet, another circle's host, wrong join codes and repeated idempotency keys.
- Twelve writers at once through six kills, which lost nothing that was acknowledged, and 200 races of
  a keep against a withdrawal, of which exactly one won each time.
- Data reached through a link, opened by a second server, replaced while in use, and cut short.
- 100 tied stanzas with 200 variants of each line in the last, in six kinds of text. The slowest reply
  took 0.4 s, or 0.05 s with ordinary lines. With 24 such reads at once, all were answered.

### For the owner to decide
Each of these follows a rule as it's written, or the server library, but could hurt a poet.

1. **A poet can't always take their words back.** Bora's variant gets 409 `in_reading` while the host
   keeps it, which is the open question in NOTES.md. If the host dismisses him, he gets 404 and she gets
   403 `not_poet`, so nobody can withdraw any line of his, and the circle still sees them.
2. **Withdrawn words can reach someone other than their poet.** Ayşe keeps `[1,1,1,1]` with an
   idempotency key, and then keeps `[1,1,2,1]`. Bora withdraws line 3's variant 1. Repeating her first
   request gets 200 with "Sen gelince sevdiğin" in it, though that's no longer the kept reading. The
   words also stay in the saved data.
3. **An elided refrain passes for a rhyme.** In meter `[8]`, "Bilmem ki ben ne eyleyim" and "Sensiz
   burda ben n'eyleyim" have no refrain, and are sound on the ending "eyleyim", since an apostrophe
   divides nothing. In `[4,3]`, "Bahçelerde su'olsun" and "Bahçelerde su-ol-sun" are each sound with
   "Dallarında tül olsun", on nothing but "olsun". The second is the limit that README.md gives.
4. **A character that can't be sounded out can make a false tie.** With patterns `xxxB`, `xxxB`, keep
   "Bahçelerde su olsun" in stanza 1, with a zero-width space in place of its last space. Stanza 2's
   "Dallarında tül olsun" then holds its tie on the ending "olsun", and that stanza is marked sound.
   Likewise "kafé" is the same line as "kaf", and an ı with a combining dot, which looks like i, rhymes
   as ı. The odd line's own stanza isn't sound, so the poem never is.
5. **A line can be full with nothing on offer.** Four poets each write and withdraw 50 variants of a
   line. Every new one then gets 409, so that stanza can never have a reading, nor the poem be sound.
6. **After a crash, a data file that's cut short still opens.** Write 40 variants, kill the server, and
   cut the larger of state.0 and state.1 to 7,000 bytes, as a broken copy might. It starts with 8
   variants, and only logs that it dropped 17 bytes. After a clean stop, it refuses a file that's cut.

## 2027-01-07, at f462eba
**No bug found.** This looked where the review above didn't, all on the built server.

- Data written by two older releases (0405360 and 9d7ac69), after a stop and after a kill. Lines,
  readings, sessions and idempotency keys all carried over. Once a variant is withdrawn, the older
  release refuses to start, so going back can't put it on offer again.
- Twelve callers racing past the real quotas of circles, members, poems, stanzas and 100,000 variants.
  Each stopped exactly at its limit, and all 100,000 were there after a kill.
- Pages of circles and poems, with another list's cursor, and with a poet leaving between pages.
- A file that can't grow, and full memory. After a kill, just the acknowledged lines were there. When
  the file can't grow, a login, a logout, a dismissal or a withdrawal may get 507 too.
- A logout or a dismissal while a write's body is still arriving, a body that's cut short, other
  encodings, racing sign-ups, and 24 copies of one idempotency key at once.
- README.md's examples as printed, well-known folk stanzas, and the two I's in passwords and logins.
- Whole poems of 100 tied stanzas, in text that's costly to compose. The slowest took 1.2 s, with
  lines of musical symbols, and the rest 0.3 s or less. Sixty such reads at once were all answered.

### For the owner to decide
These go on from the six above. The first is the server library's way, and the rest follow the rules
as they're written.

7. **Signing in takes ı for i in two places,** though SPEC.md says "in every comparison". The accounts
   themselves stay apart, and neither's password opens the other.
   - After 31 wrong passwords for "Ilgın", a right login by "İlgin" from the same address waits 30 s.
     With "Ayşe" and "Ayse" there's no wait. Owning the twin name gives a guesser no extra tries.
   - Joining as "Yıldırım" with the password "yildirim" gets 400, "the password can't be the name that
     you sign in with". "Ayşegül Ak" may have "aysegul ak".
8. **A line can rhyme with its own respelling.** In `[4,3]` and `aaxx`, "Bahçelerde her şey var" and
   "Bahçelerde herşey var", a common slip, are sound together on the ending "bahçelerdeherşey". In
   `11xx` the same two aren't the same line, so there's no fit.
9. **A shared suffix passes for a rhyme, and one that changes its vowel hides a rhyme.** NOTES.md says
   that a suffix isn't a refrain, but folk poets count it as one (ek redif). "Bahçelerde kuşlarda" and
   "Dağ başında sularda" are sound even at `rich`, on nothing but "larda". "Bahçelerde güllerde" and
   "Dağ başında yollarda", a usual half rhyme on l, fail even at `half`.
10. **A poet can't keep out of a stranger's circle.** Mert adds Bora, Bora leaves, and Mert adds him
    again at once. Mert can put 100 circles in Bora's list. If he dismisses Bora from one, then Bora's
    retry of an earlier write in Ayşe's circle gets 409 `already_done`, without the variant's number.
11. **A join code can be guessed quickly.** One connection tried 3,000 wrong codes in 0.4 s, and none
    was held off. So a code that's a well-known line of verse is weak, however long it is.
