// Trying a reading, and keeping one.
import server/scenarios
import ../main { with_server }
import ./helpers { found_circle, gather, Gathering, keep, sign_up, write_rivals }

test "a trial is sound just if it's among the fits, and says why" with scenarios {
  with_server(() => {
    Gathering { bo, stanza, .. } = gather()
    write_rivals(bo, stanza)
    for bits in 0..16 {
      numbers = [0, 1, 2, 3].map(line => "{((bits >> line) & 1) + 1}").join(",")
      is_fit = numbers == "1,1,2,1" or numbers == "2,2,2,2"
      expect bo.get("{stanza}/trial?variants={numbers}").json_at("sound") == "{is_fit}"
    }

    clash = bo.get("{stanza}/trial?variants=1,1,1,2")
    expect clash.json_at("rhymes.0")
      == `{"lines":[1,2],"refrain":"olsun","ending":"ül","rhymes":true}`
    expect clash.json_at("rhymes.1")
      == `{"lines":[1,4],"refrain":"olsun","ending":"","rhymes":false}`
    expect clash.json_at("lines.2.meets_meter") == "false"
    expect clash.text_at("lines.3.text") == "Soframızda aş olsun"
    expect bo.get("{stanza}/trial?variants=1,1,1,3").status() == 422
  })
}

test "only the host chooses a reading, which is marked sound only if it is" with scenarios {
  with_server(() => {
    Gathering { ann, bo, poem, stanza, .. } = gather()
    write_rivals(bo, stanza)
    expect keep(bo, stanza, "1,1,2,1").status() == 403
    expect keep(ann, stanza, "1,1,2,3").status() == 422
    expect keep(ann, stanza, "1,1,2").status() == 400
    expect keep(ann, "{poem}/stanzas/2", "1,1,2,1").status() == 404
    expect bo.get(poem).json_at("stanzas.0.reading") == "null"

    for (variants, is_sound) in [("1,1,2,1", true), ("1,2,2,1", false), ("2,2,2,2", true)] {
      kept = keep(ann, stanza, variants)
      expect kept.status() == 200 and kept.json_at("sound") == "{is_sound}"
      expect bo.get(poem).json_at("stanzas.0.reading") == kept.body
    }

    expect bo.get("{stanza}/fits").int_at("fits.size") == 2
  })
}

test "another circle's host can't choose our reading" with scenarios {
  with_server(() => {
    Gathering { bo, poem, stanza, .. } = gather()
    write_rivals(bo, stanza)
    can = sign_up("can")
    our_poem_in_theirs = "{found_circle(can)}/poems/{bo.get(poem).text_at("id")}"
    expect keep(can, stanza, "1,1,2,1").status() == 404
    expect keep(can, "{our_poem_in_theirs}/stanzas/1", "1,1,2,1").status() == 404
    expect bo.get(poem).json_at("stanzas.0.reading") == "null"
  })
}
