// Tells an object's life in a period as lists of episodes.
import ./life { Life }
import ./museum { Museum }
import ./runs { runs_of }
import ./span { Span }
import ./splice { Felt }
import ./swings { Cause }
import ./wording { percent, signed_percent }

pub table Chapter | title: Str | if_empty: Str {
  spells          | "Spells"   | "No measured hour was outside its limits."
  swings          | "Swings"   | "No sudden swing was measured."
  gaps            | "Unknown"  | "Every hour was measured."
  stays           | "Shelves"  | "No shelf is recorded for these days."
}

// `rooms` has those that the object passed through, in order.
pub data Episode { span: Span, hours: Int, summary: Text, rooms: List<Size> }

pub fn episodes(chapter: Chapter, museum: Museum, life: Life, period: Span) -> List<Episode> {
  match chapter {
    :spells => spells(life, period)
    :swings => swings(life, period)
    :gaps => gaps(life, period)
    :stays => stays(museum, life, period)
  }
}

fn episode(life: Life, span: Span, summary: Str) -> Episode {
  places = life.record[span.from..span.until].filter_map(felt => felt.room())
  Episode { span, hours: span.hours(), summary, rooms: runs_of(places).map(run => run.value) }
}

fn spells(life: Life, period: Span) -> List<Episode> {
  runs_of(life.verdicts()).filter_map(run => {
    span = try run.span.shared_with(period)
    levels = life.record[span.from..span.until].filter_map(felt => felt.humidity())
    match run.value {
      :damp => episode(life, span, "Too damp, up to {percent(try levels.max())}")
      :dry => episode(life, span, "Too dry, down to {percent(try levels.min())}")
      :within | :unknown => none
    }
  })
}

table cause_words(cause: Cause) -> Str {
  :room => "where it stood"
  :move => "across a move"
  :gap  => "across a gap"
}

fn swings(life: Life, period: Span) -> List<Episode> {
  life.swings_in(period).map(swing => {
    summary = "{signed_percent(swing.change())} {cause_words(swing.cause)}"
    Episode { ..episode(life, swing.span(), summary), hours: swing.end.hour - swing.start.hour }
  })
}

table gap_words(felt: Felt) -> Literal? {
  :measured(_, _) => none
  :silent(_)      => "The sensor was silent"
  :traveling      => "A trip between buildings"
  :unplaced       => "No shelf was recorded"
}

fn gaps(life: Life, period: Span) -> List<Episode> {
  runs_of(life.record).filter_map(run => {
    episode(life, try run.span.shared_with(period), try gap_words(run.value))
  })
}

fn stays(museum: Museum, life: Life, period: Span) -> List<Episode> {
  in_order = museum.objects[life.object].history.stays.sorted_by(stay => stay.from)
  in_order.filter_map(stay => {
    span = try (try stay.span()).shared_with(period)
    summary = if stay.shelf.is_empty() { "Shelf not named" } else { "Shelf {stay.shelf}" }
    Episode { span, hours: span.hours(), summary, rooms: [stay.room] }
  })
}
