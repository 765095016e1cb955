// Calls that end while the disk is failing or slow.
import tasks
import server/scenarios { DiskFault, checkpoint, close, set_disk_fault, wait, write_bytes }
import ../main {
  allow, dial_again, hear_nothing, login, offer_85, receive, send, sign_in, stand_between,
  start_talk, with_dealers,
}

with scenarios

test "a dealer whose hold couldn't be saved gets no deal from the offer that it left" {
  with_dealers(() => {
    allow("ann", "bob", 1_000)
    start_talk(400)
    offer_85("ann")
    set_disk_fault(each(:error, :full))
    expect send("ann", "HOLD bob ON") == ["* BYE down"]
    wait(1s)
    set_disk_fault(:ok)

    if each(false, true) { wait(2s) }
    expect send("bob", "ACCEPT 2 85") == ["* ENDED 2", "ERR no_talk"]
    dial_again("ann")
    expect send("ann", "DEALS") == ["OK 0"]
  })
}

test "a firm that hung up while the disk was failing starts no talk, and its next call is untouched" {
  with_dealers(() => {
    for other in ["bob", "dee"] { allow("ann", other, 1_000) }
    expect send("ann", "BETWEEN ON\nSELL 50") == ["OK", "OK 1"]
    set_disk_fault(:error)
    expect send("cy", "LIMIT dee 5") == ["* BYE down"]
    close("ann")
    wait(1s)
    set_disk_fault(:ok)

    wait(2s)
    expect send("bob", "BUY 400") == ["OK 1"] and send("dee", "SELL 400") == ["OK 1"]
    hear_nothing(["bob", "dee"])
    sign_in("ann")
    expect send("ann", "BETWEEN ON") == ["OK"]
    expect receive("bob") == ["* TALK 2 BUY 400 FOR 1"]
    wait(5s)
    expect send("bob", "OFFER 2 85") == ["OK"]
  })
}

test "within two seconds of the disk's recovery, a departed call's talk has ended and freed its room" {
  with_dealers(() => {
    stand_between("cy", 100)
    allow("dee", "cy", 100)
    start_talk(100)
    expect send("dee", "BUY 100") == ["OK 1"]
    set_disk_fault(:error)
    expect send("ann", "HOLD cy ON") == ["* BYE down"]
    wait(each(0s, 450ms, 900ms, 1m))
    expect send("bob", "DEALS") == ["OK 0"]
    set_disk_fault(:ok)

    if each(true, false) {
      expect send("bob", "DEALS") == ["* ENDED 2", "* TALK 3 SELL 100 FOR 1", "OK 0"]
    } else {
      expect write_bytes("bob", "", 2s).bytes() == "* ENDED 2\n* TALK 3 SELL 100 FOR 1\n"
    }
  })
}

test "a firm that dials in as the disk recovers isn't taken for its old call" {
  with_dealers(() => {
    allow("ann", "bob", 1_000)
    start_talk(400)
    offer_85("ann")
    set_disk_fault(:error)
    expect send("ann", "HOLD bob ON") == ["* BYE down"]
    expect send("second", login("ann")) == ["* BYE down"]
    set_disk_fault(:ok)

    expect send("third", "{login("ann")}\nBUY 400") == ["OK ann", "OK 1", "* TALK 2 BUY 400 FOR 1"]
    wait(5s)
    expect send("bob", "OFFER 3 85") == ["* ENDED 2", "* TALK 3 SELL 400 FOR 1", "OK"]
  })
}

type Ending = hang_up | unsaved_hold | long_line
type DelayInMs = Int where 1 <= it <= 400

fn end_call(firm: Str, ending: Ending) {
  (heard, bye) = match ending {
    :hang_up => return close(firm)
    :unsaved_hold => (send(firm, "HOLD bob ON"), "* BYE down")
    :long_line => (send(firm, "x".repeat(600)), "* BYE too_long")
  }

  // Ann's talk ends first if Bob has just been cut off.
  expect heard == [bye] or (firm == "ann" and heard == ["* ENDED 2", bye])
}

// Ann has an offer standing with Bob, would sell to Dee, and would stand between those two. Cy
// would buy from Bob. One of Ann and Cy is cut off as the disk starts to fail, and tries to dial in
// again. The other's call ends before it recovers. Bob may accept at any time.
fn leave_during_trouble(
  fault: DiskFault,
  leavers: [Str],
  ending: Ending,
  ends_after: Duration,
  recovers_after: Duration,
  accepts_after: Duration,
) {
  with_dealers(() => {
    allow("ann", "bob", 1_000)
    start_talk(400)
    offer_85("ann")
    for (a, b) in [("ann", "dee"), ("bob", "cy")] { allow(a, b, 1_000) }
    expect send("ann", "BETWEEN ON\nSELL 50") == ["OK", "OK 3"]

    // A full disk lets Ann leave at once, and Bob would then rightly meet Cy, who's still there.
    if fault is :error or leavers[0] == "cy" { expect send("cy", "BUY 400") == ["OK 1"] }

    set_disk_fault(fault)
    end_call(leavers[0], :unsaved_hold)
    (_, recovered_at, (accepted_at, bobs)) = tasks.all(
      () => send("retry", login(leavers[0])),
      () => {
        wait(ends_after)
        end_call(leavers[1], ending)
        wait(recovers_after)
        set_disk_fault(:ok)
        checkpoint().at
      },
      () => {
        wait(accepts_after)
        (checkpoint().at, send("bob", "ACCEPT 2 85"))
      },
    )

    // A request that's sent while the disk is failing may end Bob's own call.
    was_cut_off =
      accepted_at <= recovered_at and bobs is ["* BYE down"] | ["* ENDED 2", "* BYE down"]
    expect bobs == ["* ENDED 2", "ERR no_talk"] or was_cut_off
    expect send("dee", "BUY 400") == ["OK 1"]
    hear_nothing(if was_cut_off { ["dee"] } else { ["bob", "dee"] })
    expect send("second", "{login("ann")}\nDEALS") == ["OK ann", "OK 0"]
  })
}

test "however and whenever calls end on a failing disk, nothing that they left gives a talk or deal" (
  is_full: Bool,
  is_ann_first: Bool,
  ending: Ending,
  ends_after: DelayInMs,
  recovers_after: DelayInMs,
  accepts_after: DelayInMs,
) {
  set_time_limit(120s)
  leave_during_trouble(
    if is_full { :full } else { :error },
    if is_ann_first { ["ann", "cy"] } else { ["cy", "ann"] },
    ending,
    Duration.from_ms(ends_after),
    Duration.from_ms(recovers_after),
    Duration.from_ms(accepts_after),
  )
}

// After a failure, the store keeps a change waiting until its next try of the disk.
test "a call that ends as other changes wait for the disk to recover gives them no talk or deal" {
  set_time_limit(120s)
  leave_during_trouble(
    :error,
    each(["ann", "cy"], ["cy", "ann"]),
    :hang_up,
    ends_after: 20ms * each(1..8),
    recovers_after: 5ms,
    accepts_after: each(10ms, 50ms, 1s),
  )
}

// Each sync takes a second, and Cy's change is being saved as Ann hangs up and Bob accepts her
// offer. Returns what he hears, and her deals.
fn hang_up_on_slow_disk(hangs_up_after: Duration, accepts_after: Duration) -> (Text, List<Text>) {
  var heard = "", deals = List<Text>()
  with_dealers(() => {
    allow("ann", "bob", 1_000)
    start_talk(400)
    offer_85("ann")
    set_disk_fault(:slow(1s))
    (_, _, bobs) = tasks.all(
      () => send("cy", "LIMIT ann 5"),
      () => {
        wait(hangs_up_after)
        close("ann")
      },
      () => {
        wait(accepts_after)
        send("bob", "ACCEPT 2 85")
      },
    )

    wait(5s)
    set_disk_fault(:ok)
    heard = (bobs + receive("bob")).join(", ")
    sign_in("ann")
    deals = send("ann", "DEALS")
  })

  (heard, deals)
}

test "an acceptance that comes after a hang-up makes no deal, even before the hang-up is saved" {
  (bobs, anns_deals) = hang_up_on_slow_disk(hangs_up_after: 200ms, accepts_after: 400ms)
  expect bobs == "* ENDED 2, ERR no_talk" and anns_deals == ["OK 0"]
}

test "an acceptance that's already being saved when the other dealer hangs up makes its deal" {
  (bobs, anns_deals) = hang_up_on_slow_disk(hangs_up_after: 400ms, accepts_after: 200ms)
  expect bobs == "OK, * DEAL 1 SELL 400 85 ann TIME FROM 2"
  expect anns_deals == ["OK 1", "1 BUY 400 85 bob TIME"]
}
