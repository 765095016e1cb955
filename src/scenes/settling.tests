// A deal's two figures, and the room that they give back.
import server/scenarios { close, kill, power_loss, set_disk_fault, start }
import ../main {
  agree, allow, ann_buys_from_bob, dial_again, drop_notices, firms, first_limit, hear_nothing, race,
  receive, send, sign_in, stand_between, with_a_deal, with_dealers, with_server,
}

with scenarios

test "a deal's room comes back once both firms have settled it, and waiting interests meet in it" {
  with_a_deal(400, () => {
    expect send("ann", "BUY 400") == ["OK 3"] and send("bob", "SELL 400") == ["OK 3"]
    expect send("ann", "SETTLE 1") == ["OK 0"]
    expect receive("bob") == ["* SETTLE 1 0 400"]
    expect first_limit("ann") == "bob 400 400"

    expect send("bob", "SETTLE 1") == ["OK 400", "* TALK 4 SELL 400 FOR 3"]
    expect receive("ann") == ["* SETTLE 1 400 400", "* TALK 4 BUY 400 FOR 3"]
    expect first_limit("ann") == "bob 400 0"
    expect send("ann", "UNSETTLED") == ["OK 0"]
    expect send("ann", "DEALS") == ["OK 1", "1 BUY 400 85 bob TIME"]
    hear_nothing(firms)
  })
}

test "a deal is settled in parts, and a figure can be lowered as far as what's settled" {
  with_a_deal(1_000, () => {
    expect send("ann", "SETTLE 1 600") == ["OK 0"]
    expect receive("bob") == ["* SETTLE 1 0 600"]
    expect send("bob", "SETTLE 1 250\nSETTLE 1 250") == ["OK 250", "OK 250"]
    expect receive("ann") == ["* SETTLE 1 600 250"]
    expect send("ann", "UNSETTLED") == ["OK 1", "1 BUY 1000 85 bob TIME 600 250"]

    expect send("ann", "SETTLE 1 249") == ["ERR settled"]
    expect send("ann", "SETTLE 1 300") == ["OK 250"]
    expect receive("bob") == ["* SETTLE 1 250 300"]
    expect send("bob", "SETTLE 1") == ["OK 300"]
    expect receive("ann") == ["* SETTLE 1 300 1000"]
    expect send("ann", "LIMIT bob 699") == ["ERR dealt"] and send("ann", "LIMIT bob 700") == ["OK"]
  })
}

test "a go-between's two deals are settled separately, even after it has stepped out" {
  with_dealers(() => {
    stand_between("cy", 400)
    ann_buys_from_bob(400)
    expect send("cy", "BETWEEN OFF") == ["OK"]

    expect send("bob", "SETTLE 1") == ["OK 0"]
    expect receive("cy") == ["* SETTLE 2 0 400"]
    expect send("cy", "SETTLE 2") == ["OK 400"]
    expect receive("bob") == ["* SETTLE 1 400 400"]
    hear_nothing(firms)
    expect send("ann", "UNSETTLED") == ["OK 1", "1 BUY 400 85 cy TIME 0 0"]
    expect send("cy", "LIMITS") == ["OK 3", "ann 400 400", "bob 400 0", "dee 0 0"]
  })
}

test "when a go-between gives the last figure, waiting interests meet through it" {
  with_dealers(() => {
    stand_between("cy", 100)
    allow("bob", "cy", 200)
    ann_buys_from_bob(100)
    expect send("ann", "BUY 100\nSETTLE 1") == ["OK 3", "OK 0"]
    expect send("bob", "SELL 100") == ["OK 3"]
    expect send("cy", "SETTLE 1") == ["* SETTLE 1 0 100", "OK 100"]
    expect receive("ann") == ["* SETTLE 1 100 100", "* TALK 4 BUY 100 FOR 3"]
    expect receive("bob") == ["* TALK 4 SELL 100 FOR 3"]
  })
}

test "a figure that's refused or unchanged tells the other firm nothing" {
  with_a_deal(400, () => {
    for (line, reply) in [
      ("SETTLE 0", "ERR no_deal"),
      ("SETTLE 2", "ERR no_deal"),
      ("SETTLE 2 401", "ERR no_deal"),
      ("SETTLE 1 401", "ERR bad"),
      ("SETTLE 1 1.5", "ERR bad"),
      ("SETTLE 1 -1", "ERR bad"),
      ("SETTLE 2 1000000000001", "ERR bad"),
      ("SETTLE x", "ERR bad"),
      ("UNSETTLED -1", "ERR bad"),
      ("UNSETTLED 1 2", "ERR unknown"),
      ("UNSETTLED 9223372036854775807", "OK 0"),
      ("SETTLE", "ERR unknown"),
      ("SETTLE 1 2 3", "ERR unknown"),
      ("SETTLE 1 0", "OK 0"),
    ] {
      expect send("ann", line) == [reply]
    }

    expect send("cy", "SETTLE 1") == ["ERR no_deal"]
    hear_nothing(firms)
  })
}

test "settling ends no talk, even one through a go-between that could now be direct" {
  with_dealers(() => {
    for (a, b) in [("ann", "bob"), ("ann", "dee"), ("bob", "dee")] { allow(a, b, 400) }
    expect send("dee", "BETWEEN ON") == ["OK"]
    ann_buys_from_bob(400)
    expect send("ann", "BUY 400") == ["OK 3"]
    expect send("bob", "SELL 400") == ["OK 3", "* TALK 4 SELL 400 FOR 3"]
    expect send("ann", "SETTLE 1") == ["* TALK 4 BUY 400 FOR 3", "OK 0"]
    expect send("bob", "SETTLE 1") == ["* SETTLE 1 0 400", "OK 400"]
    expect receive("ann") == ["* SETTLE 1 400 400"]
    agree(4)

    expect send("ann", "BUY 400") == ["OK 5"] and send("bob", "SELL 400").has("OK 5")
    agree(6)
    expect send("ann", "DEALS 1") == ["OK 2", "2 BUY 400 85 dee TIME", "3 BUY 400 85 bob TIME"]
    expect send("bob", "DEALS 1") == ["OK 2", "2 SELL 400 85 dee TIME", "3 SELL 400 85 ann TIME"]
  })
}

test "interests that walked away from each other stay apart when a deal is settled" {
  with_a_deal(400, () => {
    allow("ann", "bob", 500)
    expect send("ann", "BUY 100") == ["OK 3"]
    expect send("bob", "SELL 100\nLEAVE 4").last() == "* ENDED 4"
    drop_notices()

    expect send("ann", "SETTLE 1") == ["OK 0"]
    expect send("bob", "SETTLE 1") == ["* SETTLE 1 0 400", "OK 400"]
    expect receive("ann") == ["* SETTLE 1 400 400"]
  })
}

test "unsettled deals are listed a thousand at a time" {
  set_time_limit(120s)
  with_dealers(pace: 1_000_000, () => {
    allow("ann", "bob", 1_005)
    for i in 0..1_005 {
      talk = 2 * i + 2
      expect send("ann", "BUY 1").has("OK {talk - 1}")
      expect send("bob", "SELL 1\nOFFER {talk} 85").has("OK")
      expect send("ann", "ACCEPT {talk} 85").has("OK")
    }

    expect send("ann", "SETTLE 2") == ["OK 0"] and send("bob", "SETTLE 2").has("OK 1")
    drop_notices()
    lines = List.filled_by(1_005, i => "{i + 1} BUY 1 85 bob TIME 0 0")
    expect send("ann", "UNSETTLED") == ["OK 1000", lines[0]] + lines[2..1_001]
    expect send("ann", "UNSETTLED 1001") == ["OK 4"] + lines[1_001..]
  })
}

test "figures survive a restart, and no notice is kept for a firm that's away" {
  with_a_deal(400, () => {
    close("bob")
    expect send("ann", "SETTLE 1") == ["OK 0"]
    has_power = each(true, false)
    if has_power { kill() } else { power_loss() }
    start([])

    sign_in("bob")
    expect send("bob", "UNSETTLED") == ["OK 1", "1 SELL 400 85 ann TIME 0 400"]
    expect send("bob", "SETTLE 1 150") == ["OK 150"]
    dial_again("ann")
    if has_power { kill() } else { power_loss() }
    start([])

    dial_again("ann")
    expect first_limit("ann") == "bob 400 250"
  })
}

// What Ann and Bob each have on record of their deal and their line.
fn books() -> List<Text> {
  ["ann", "bob"].flat_map(firm => [send(firm, "UNSETTLED")[1], first_limit(firm)])
}

fn books_for(anns: Int, bobs: Int) -> List<Text> {
  owed = 400 - min(anns, bobs)
  [
    "1 BUY 400 85 bob TIME {anns} {bobs}",
    "bob 400 {owed}",
    "1 SELL 400 85 ann TIME {bobs} {anns}",
    "ann 400 {owed}",
  ]
}

test "whatever fails, a figure is saved for both firms or neither, and one that was told is kept" {
  with_a_deal(400, () => {
    bobs = each(0, 300)
    expect send("bob", "SETTLE 1 {bobs}") == ["OK 0"]
    drop_notices()
    heard = simulate(() => send("ann", "SETTLE 1 150") + receive("bob"))

    for firm in ["ann", "bob"] { dial_again(firm) }
    saved = books()
    was_told = heard.any(line => line.starts_with("OK") or line.starts_with("* SETTLE"))
    expect saved == books_for(150, bobs) or (saved == books_for(0, bobs) and not was_told)

    // A dealer who isn't sure sends it again.
    expect send("ann", "SETTLE 1 150") == ["OK {min(150, bobs)}"]
    _ = receive("bob")
    expect books() == books_for(150, bobs)
  })
}

test "with the disk full, no figure is confirmed or told, and no room comes back" {
  with_a_deal(400, () => {
    expect send("bob", "SETTLE 1") == ["OK 0"]
    drop_notices()
    set_disk_fault(:full)
    expect send("ann", "SETTLE 1") == ["* BYE down"]
    dial_again("ann")
    expect books() == books_for(0, 400)
  })
}

test "when one firm lowers its figure as the other raises its own, nothing settled is undone" {
  with_a_deal(400, () => {
    expect send("ann", "SETTLE 1 300") == ["OK 0"]
    drop_notices()
    (anns, bobs) = race(("ann", "SETTLE 1 100"), ("bob", "SETTLE 1"))

    drop_notices()
    if bobs.has("OK 300") {
      expect anns.has("ERR settled") and books() == books_for(300, 400)
    } else {
      expect anns.has("OK 0") and bobs.has("OK 100") and books() == books_for(100, 400)
    }
  })
}

test "when both firms give a deal's first figures at once, its room comes back once" {
  with_a_deal(400, () => {
    twice = "SETTLE 1 150\nSETTLE 1 150"
    (anns, bobs) = race(("ann", twice), ("bob", twice))

    drop_notices()
    expect [anns, bobs].count(lines => lines.has("OK 0")) == 1 and books() == books_for(150, 150)
  })
}

// The relay wrote these before it had figures. Ann has lines of 400 with Bob and Cy. She bought 100
// from Cy, and then 200 from Bob twice in one millisecond.
const old_data = embed "../../test/old_data/"

test "deals that were saved before there were figures can be settled, even with the same terms" {
  paths = old_data.map(((name, _)) => "data/{name}")
  with_server(files: List.filled_by(paths.size, i => (paths[i][..], old_data[i].1)), () => {
    for firm in ["ann", "bob"] { sign_in(firm) }
    expect send("bob", "UNSETTLED")
      == ["OK 2", "1 SELL 200 85 ann TIME 0 0", "2 SELL 200 85 ann TIME 0 0"]
    expect send("ann", "SETTLE 3") == ["OK 0"]
    expect receive("bob") == ["* SETTLE 2 0 200"]
    expect send("bob", "SETTLE 1") == ["OK 0"]
    expect receive("ann") == ["* SETTLE 2 0 200"]
    expect send("bob", "SETTLE 2") == ["OK 200"]
    expect receive("ann") == ["* SETTLE 3 200 200"]
    expect send("ann", "LIMITS") == ["OK 3", "bob 400 200", "cy 400 100", "dee 0 0"]
    expect send("ann", "HOLDS") == ["OK 0"]
  })
}
