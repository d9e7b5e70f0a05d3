// The route that lists a stanza's fits, a page at a time. The search for them is in fits.stet.
import error
import json { Json }
import server/http { Request, SignedIn }
import server/verbs { Verbs }
import ./access { Viewer }
import ./fits { comes_before }
import ./meter { Line }
import ./paging { PageSize, WantedFits }
import ./readings { is_fit, parse, parse_message }
import ./stanza { by_place, Reading }
import ./state { database, State, Variant }

pub fn add_routes(edit router: http.Router<Text>) {
  router.read("GET /circles/:circle/poems/:poem/stanzas/:stanza/fits", list)
}

pub data FitPage { fits: List<Reading>, next: Text? }
pub FitPage is Json { writes_null = true }

fn list(
  caller: SignedIn<Text>,
  request: Request,
  circle: Str,
  poem: Str,
  stanza: Int,
  wanted: WantedFits,
) -> FitPage {
  from = error.check_field("from", parse(wanted.from else "1,1,1,1"), parse_message)
  database.read(request, state => fit_page(state, caller, circle, poem, stanza, from, wanted.limit))
}

fn cursor(reading: Reading) -> Text {
  claim parse(result) == reading

  [a, b, c, d] = reading
  "{a},{b},{c},{d}"
}

pub fn fit_page(
  state: State,
  caller: SignedIn<Text>,
  circle: Str,
  poem: Str,
  stanza: Int,
  from: Reading,
  limit: PageSize,
) -> FitPage {
  spec key = (circle, poem, stanza)
  claim succeeds == (state.seats.has((circle, caller.id)) and state.form_at(key) is not none)
  claim if succeeds { result.fits.size <= limit }
  claim if succeeds {
    every reading in result.fits {
      is_fit(state, key, reading) and not comes_before(reading, from)
    }
  }

  claim if succeeds {
    every i in 1..result.fits.size { comes_before(result.fits[i - 1], result.fits[i]) }
  }

  // Only a full page has a cursor, which reads back as a fit that comes after the page.
  claim if succeeds and result.next is some(text) {
    result.fits.size == limit
      and parse(text) is some(next)
      and is_fit(state, key, next)
      and comes_before(result.fits[limit - 1], next)
  }

  // A fit is only left out if it's for a later page.
  claim if succeeds and state.has_no_holes() {
    every reading: Reading {
      if is_fit(state, key, reading) and not comes_before(reading, from) {
        result.fits.has(reading)
          or (result.next is some(text)
            and parse(text) is some(next)
            and not comes_before(reading, next))
      }
    }
  }

  viewer = access.viewer_for(state, caller, circle)

  // The one extra fit is where the next page begins.
  found = stored_fits(state, viewer, poem, stanza, from, limit + 1)
  FitPage { fits: found.first_items(limit), next: found.get(limit).map(reading => cursor(reading)) }
}

fn stored_fits(
  state: State,
  viewer: Viewer,
  poem: Str,
  stanza: Int,
  from: Reading,
  limit: Int,
) -> List<Reading> {
  require limit >= 1
  spec key = (viewer.circle_id(), poem, stanza)
  claim succeeds == (state.form_at(key) is not none)
  claim if succeeds { result.size <= limit }
  claim if succeeds {
    every reading in result {
      is_fit(state, key, reading) and not comes_before(reading, from)
    }
  }

  claim if succeeds {
    every i in 1..result.size { comes_before(result[i - 1], result[i]) }
  }

  claim if succeeds and state.has_no_holes() {
    every reading: Reading {
      if is_fit(state, key, reading) and not comes_before(reading, from) {
        result.has(reading) or (result.size == limit and comes_before(result[limit - 1], reading))
      }
    }
  }

  form = viewer.form(state, poem, stanza)
  lines = scanned(viewer.variants(state, poem, stanza))
  earlier = viewer.tied_before(state, poem, stanza)
  fits.find(form, earlier, lines, from, limit)
}

fn scanned(rivals: [List<Variant>; 4]) -> fits.Variants {
  claim every place in 0..4 {
    result[place].size == rivals[place].size and every i, variant in rivals[place] {
      match result[place][i] {
        some(line) => not variant.is_withdrawn and line == meter.scan(variant.text)
        none => variant.is_withdrawn
      }
    }
  }

  by_place(place => rivals[place].map<Line?>(variant => {
    if variant.is_withdrawn { none } else { meter.scan(variant.text) }
  }))
}
