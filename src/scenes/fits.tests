// Listing a stanza's fits.
import json
import server/scenarios
import ../main { with_server }
import ../model
import ./helpers {
  Fits, found_circle, gather, Gathering, page_through, sign_up, start_poem, write_line,
  write_rivals,
}

test "the fits of a stanza are listed a page at a time" with scenarios {
  with_server(() => {
    Gathering { bo, stanza, .. } = gather()
    expect bo.get("{stanza}/fits").body == `{"fits":[],"next":null}`
    write_rivals(bo, stanza)
    for query in ["", "?from=", "?from=&from=", "?limit=2"] {
      expect bo.get("{stanza}/fits{query}").body == `{"fits":[[1,1,2,1],[2,2,2,2]],"next":null}`
    }

    expect bo.get("{stanza}/fits?limit=1").body == `{"fits":[[1,1,2,1]],"next":"2,2,2,2"}`
    expect bo.get("{stanza}/fits?limit=1&from=2,2,2,2").body == `{"fits":[[2,2,2,2]],"next":null}`
    for from in ["1,1,1", "1,1,1,1,1", "0,1,1,1", "a,b,c,d"] {
      expect bo.get("{stanza}/fits?from={from}").status() == 400
    }
  })
}

test "many fits come once each and in order, whatever the page size" with scenarios {
  with_server(() => {
    ann = sign_up("ann")
    stanza = "{start_poem(ann, found_circle(ann), [1, 1], ["xaxa"])}/stanzas/1"

    // Each line has a different count of variants, and the first has more than nine. Some of them
    // miss the meter, and some the rhyme.
    var texts: [List<Text>; 4] = [
      List.filled_by(12, i => if i % 5 == 0 { "ara kır" } else { "bir kır" }),
      ["bir sır", "kır bir", "bir ır"],
      ["yara bir", "sır bir", "ır ır", "kır kır"],
      ["sır kır", "bir kır"],
    ]

    for place, line in texts {
      for text in line { _ = write_line(ann, stanza, place + 1, text) }
    }

    expected = model.fits(texts, :xaxa, 2)
    expect expected.size == 108
    for limit in [1, 7, 54, 107, 108, 200] { expect page_through(ann, stanza, limit) == expected }

    // A page has 50 unless it's asked for more, and its cursor outlasts a new variant.
    first = json.decode<Fits>(ann.get("{stanza}/fits").body)
    expect first.fits == expected[..50]
    _ = write_line(ann, stanza, 4, "bir kır")
    texts[3].push("bir kır")
    later = model.fits(texts, :xaxa, 2).filter(fit => fit >= expected[50])
    expect page_through(ann, stanza, 50, first.next else panic("there are more")) == later

    for from in ["13,1,1,1", "{Int.max_value()},1,1,1"] {
      expect page_through(ann, stanza, 1, from).is_empty()
    }

    for limit in [0, 201] {
      expect ann.get("{stanza}/fits?limit={limit}").status() == 400
    }
  })
}
