import ./helpers { seconds_in }
import ./messages { Generation, Token }
import ./network { Traffic }
import ./timeline { Span }

const plan = Plan { paddies: 3, turn_seconds: 600 }

test "a turn says what it's allowed, if that isn't the paddy's own share" {
  uneven = Plan { ..plan, shares: Map.of_pairs([(1, 300)]) }
  expect status_text(uneven, :watering(1, 4, 300)) == "paddy 2 waters"
  expect status_text(uneven, :watering(1, 4, 600)) == "paddy 2 waters, allowed 10m as it's behind"
  expect status_text(uneven, :watering(2, 4, 300)) == "paddy 3 waters, allowed 5m as it's ahead"
}

test reason_text {
  :handover(1)       => "handing over to paddy 2"
  :token_late(1)     => "the token was lost or delayed on its way to paddy 2"
  :token_missed(1)   => "paddy 2 missed the token while its controller was down"
  :unwitnessed(1)    => "paddy 2 has the token, but hasn't heard from a majority"
  :too_few_up        => "too few controllers are up to make a majority"
  :too_few_reachable => "too few controllers can be reached to make a majority"
  :holder_down(1)    => "the token went to paddy 2, whose controller is down"
  :lost_in_crash(1)  => "paddy 2 lost the token when it crashed"
  :voting(1)         => "paddy 2 is collecting approvals for a new token"
  :unconfirmed(1, 4) => "paddy 2 has a majority, but paddy 5 hasn't confirmed that its gate is shut"
  :proposer_crashed  => "the controller that was replacing the token crashed"
}

test "a replacement names its proposer and the gate that confirmed, and not the new holder" {
  token = Token { generation: Generation { round: 9, issuer: 1 }, turn: 8, holder: 2, lap: 3 }
  expect event_text(:replaced(token, 4, 6))
    == "paddy 2 replaces the token: 4 approved, and paddy 7 confirmed its gate shut"
}

test "the summary gives each count its own name" {
  traffic = Traffic { sent: 40, lost: 3, delayed: 2, repeated: 1 }
  expect summary(Timeline { spans: [], events: [], traffic })
    == "Paused for: 0s\nTokens replaced: 0\nMessages: 40 sent, 3 lost, 2 delayed, 1 repeated\n"
}

type OneOfThree = Int where 0 <= it <= 2
type Length = Int where 1 <= it <= 5000
type Stretch = waters(OneOfThree) | closes(OneOfThree) | is_left_open(OneOfThree) | pauses

test "the printed lines and totals account for every second" (stretches: List<(Stretch, Length)>) {
  var spans = List<Span>(), now = 0, paused = 0
  var turns = [0, 0, 0], drew = [0, 0, 0], left_open = [0, 0, 0]
  for (stretch, length) in stretches {
    status: Status = match stretch {
      :waters(paddy) => {
        turns[paddy] += 1
        drew[paddy] += length
        :watering(paddy, 1, 600)
      }
      :closes(paddy) => {
        drew[paddy] += length
        :closing(paddy)
      }
      :is_left_open(paddy) => {
        drew[paddy] += length
        left_open[paddy] += length
        :left_open(paddy)
      }
      :pauses => {
        paused += length
        :paused(:too_few_up)
      }
    }

    spans.push(Span { start: now, end: now + length, status })
    now += length
  }

  text = report(plan, Timeline { spans, events: [], traffic: Traffic {} })
  rows = text.lines().map(line => line.words().list())
  for index, span in spans {
    [start, length, ..] = rows[1 + index] else panic("a line is missing")
    expect start == time_text(span.start) and seconds_in(length) == span.end - span.start
  }

  for paddy in 0..3 {
    row = rows[spans.size + 3 + paddy]
    expect row[0] == "{paddy + 1}" and row[1] == "{turns[paddy]}"
    expect seconds_in(row[2]) == drew[paddy] and seconds_in(row[3]) == left_open[paddy]
  }

  expect seconds_in(rows[spans.size + 7][2]) == paused
}

type Second = Int where 0 <= it <= 3

test "each event is printed in order, before the span that it starts" (
  drawn: List<(Second, OneOfThree)>,
) {
  var events = List<(Int, Event)>()
  for (now, paddy) in drawn.sorted_by(pair => pair.0) { events.push((now, :crashed(paddy))) }

  var spans = List<Span>(), expected: List<Text> = ["Time Length What happened"]
  for now in 0..4 {
    for (at, event) in events {
      if at == now { expected.push("0:00:0{now} * {event_text(event)}") }
    }

    spans.push(Span { start: now, end: now + 1, status: :watering(now, 1, 600) })
    expected.push("0:00:0{now} 1s paddy {now + 1} waters")
  }

  lines =
    history(Plan { ..plan, paddies: 4 }, Timeline { spans, events, traffic: Traffic {} }).lines()
  expect lines.map(line => line.words().list().join(" ")) == expected
}

// Returns the last three columns of each paddy's row.
fn share_columns(shared: Plan, spans: List<Span>) -> List<Text> {
  table_text = totals_by_paddy(shared, Timeline { spans, events: [], traffic: Traffic {} })
  table_text.lines()[1..].map(line => line.words().list()[4..].join(" "))
}

test "if no gate opened, nothing is due, and every paddy was dry throughout" {
  spans: List<Span> = [Span { start: 0, end: 90, status: :paused(:too_few_up) }]
  expect share_columns(Plan { ..plan, make_up: 1 }, spans) == List.filled(3, "10m 0s 1m30s")
}

test "shares are due up to the last turn that opened a gate, however large the debt" {
  vast = Plan { ..plan, shares: Map.of_pairs([(0, 1), (2, 3_600_000_000_000)]) }
  spans: List<Span> = [
    Span { start: 0, end: 5, status: :watering(1, 6_000_001, 600) },
    Span { start: 5, end: 600, status: :left_open(1) },
    Span { start: 600, end: 603, status: :paused(:handover(2)) },
  ]
  expect share_columns(vast, spans)
    == ["1s 1666h40m1s 10m3s", "10m 1000000h 3s", "1000000000h 6000000000000000h 10m3s"]
}
