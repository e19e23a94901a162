// Puts a run's timeline into words. People count paddies from 1.
import unicode
import ./canal { Plan }
import ./messages { Paddy }
import ./ration { Ration }
import ./simulation { Event }
import ./status { Reason, Status }
import ./timeline { Span, Timeline, seconds_drawn }

pub fn report(plan: Plan, timeline: Timeline) -> Text {
  [history(plan, timeline), totals_by_paddy(plan, timeline), summary(timeline)].join("\n")
}

data Line { time: Int, length: Text, what: Text }

fn history(plan: Plan, timeline: Timeline) -> Text {
  var lines =
    timeline.events.map(((time, event)) => Line { time, length: "", what: "* {event_text(event)}" })
  for span in timeline.spans {
    length = length_text(span.end - span.start)
    lines.push(Line { time: span.start, length, what: status_text(plan, span.status) })
  }

  // The sort is stable, so an event comes before the span that it starts.
  lines.sort_by_int(line => line.time)
  var rows: List<List<Text>> = [["Time", "Length", "What happened"]]
  for line in take lines { rows.push([time_text(line.time), line.length, line.what]) }
  unicode.format_table(rows, [:right, :right])
}

data Totals {
  turns: Int = 0,
  drew: Int = 0,
  left_open: Int = 0,
  shut_at: Int = 0,      // When it last stopped drawing.
  longest_dry: Int = 0,  // That's before `shut_at`.
}

fn add_up(paddies: Size, spans: [Span]) -> List<Totals> {
  claim result.size == paddies
  claim every paddy, totals in result { totals.drew == seconds_drawn(spans, paddy) }

  var all_totals = List.filled(paddies, Totals {})
  for span in spans {
    :watering(paddy, _, _) | :closing(paddy) | :left_open(paddy) = span.status else continue
    seconds = span.end - span.start
    edit totals = all_totals[paddy]
    totals.drew += seconds
    if span.status is :watering(_, _, _) { totals.turns += 1 }
    if span.status is :left_open(_) { totals.left_open += seconds }
    totals.longest_dry = max(totals.longest_dry, span.start - totals.shut_at)
    totals.shut_at = span.end
  }

  all_totals
}

fn totals_by_paddy(plan: Plan, timeline: Timeline) -> Text {
  shows_shares = not plan.shares.is_empty() or plan.make_up is not none
  end = timeline.spans.last()?.end else 0
  last_turn = timeline.spans.last_where(span => span.status is :watering(_, _, _))?.status

  var rows: List<List<Text>> = [["Paddy", "Turns", "Drew for", "Of that, left open"]]
  if shows_shares { rows[0].append(["Share", "Owed", "Longest dry"]) }
  for paddy, totals in add_up(plan.paddies, timeline.spans) {
    var row: List<Text> = [
      "{paddy + 1}",
      "{totals.turns}",
      length_text(totals.drew),
      length_text(totals.left_open),
    ]
    if shows_shares {
      ration = Ration.new(plan, paddy)
      row.append([
        length_text(ration.share),
        length_text(ration.owed(shares_due(paddy, last_turn), totals.drew)),
        length_text(max(totals.longest_dry, end - totals.shut_at)),
      ])
    }

    rows.push(row)
  }

  unicode.format_table(rows, [unicode.Align.right; 7])
}

// Counts a paddy's shares up to the last turn that opened a gate, if there was one.
fn shares_due(paddy: Paddy, last_turn: Status?) -> Int {
  some(:watering(last, lap, _)) = last_turn else return 0
  if paddy <= last { lap } else { lap - 1 }
}

fn summary(timeline: Timeline) -> Text {
  paused =
    timeline.spans.sum(span => if span.status is :paused(_) { span.end - span.start } else { 0 })
  replacements = timeline.events.count(((_, event)) => event is :replaced(_, _, _))
  traffic = timeline.traffic
  """
    Paused for: {length_text(paused)}
    Tokens replaced: {replacements}
    Messages: {traffic.sent} sent, {traffic.lost} lost, {traffic.delayed} delayed, {traffic.repeated} repeated

    """
}

fn name(paddy: Paddy) -> Text { "paddy {paddy + 1}" }

fn status_text(plan: Plan, status: Status) -> Text {
  match status {
    :watering(paddy, _, allowed) => turn_text(paddy, allowed, Ration.new(plan, paddy).share)
    :closing(paddy) => "{name(paddy)}'s gate is closing"
    :left_open(paddy) => "{name(paddy)} keeps drawing: its gate was left open, so the others wait"
    :paused(reason) => "pause: {reason_text(reason)}"
  }
}

fn turn_text(paddy: Paddy, allowed: Int, share: Int) -> Text {
  if allowed == share { return "{name(paddy)} waters" }
  standing = if allowed > share { "behind" } else { "ahead" }
  "{name(paddy)} waters, allowed {length_text(allowed)} as it's {standing}"
}

fn reason_text(reason: Reason) -> Text {
  match reason {
    :handover(to) => "handing over to {name(to)}"
    :token_late(to) => "the token was lost or delayed on its way to {name(to)}"
    :token_missed(holder) => "{name(holder)} missed the token while its controller was down"
    :unwitnessed(holder) => "{name(holder)} has the token, but hasn't heard from a majority"
    :too_few_up => "too few controllers are up to make a majority"
    :too_few_reachable => "too few controllers can be reached to make a majority"
    :holder_down(holder) => "the token went to {name(holder)}, whose controller is down"
    :lost_in_crash(holder) => "{name(holder)} lost the token when it crashed"
    :voting(proposer) => "{name(proposer)} is collecting approvals for a new token"
    :unconfirmed(proposer, gate) => {
      "{name(proposer)} has a majority, but {name(gate)} hasn't confirmed that its gate is shut"
    }
    :proposer_crashed => "the controller that was replacing the token crashed"
  }
}

fn event_text(event: Event) -> Text {
  match event {
    :crashed(paddy) => "{name(paddy)} crashes"
    :restarted(paddy) => "{name(paddy)} restarts"
    :cut_off(paddy) => "{name(paddy)} is cut off from the network"
    :reconnected(paddy) => "{name(paddy)} is reconnected"
    :replaced(token, approvals, confirmed) => {
      issuer = name(token.generation.issuer)
      "{issuer} replaces the token: {approvals} approved, and {name(confirmed)} confirmed its gate shut"
    }
    :faults_ended => "random faults end"
  }
}

fn time_text(seconds: Int) -> Text {
  "{seconds / 3600}:{(seconds / 60 % 60).zero_pad(2)}:{(seconds % 60).zero_pad(2)}"
}

fn length_text(seconds: i128) -> Text {
  if seconds < 0 { return "-{length_text(-seconds)}" }
  var text = ""
  if seconds >= 3600 { text.add("{seconds / 3600}h") }
  if seconds / 60 % 60 > 0 { text.add("{seconds / 60 % 60}m") }
  if seconds % 60 > 0 or seconds == 0 { text.add("{seconds % 60}s") }
  text
}

test time_text {
  0       => "0:00:00"
  3725    => "1:02:05"
  360_000 => "100:00:00"
}

test length_text {
  0    => "0s"
  600  => "10m"
  3605 => "1h5s"
  3725 => "1h2m5s"
  -295 => "-4m55s"
}
