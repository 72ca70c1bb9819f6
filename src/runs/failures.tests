// Runs against a wiki that's busy or failing.
import random
import server/scenarios { FakeResponse, Peers, checkpoint, set_peer }
import ../choices { one_of }
import ../fake_wiki { FakeWiki, Trouble, forbidding, refusal }
import ../main { people, preview, with_wiki }
import ./reading { Kinds, body_of, kinds }

with scenarios
with Peers = FakeWiki {}

test "a wiki that keeps failing is left alone, and every page is still counted" {
  for n in 0..400 { Peers.save("Page {n}", `{{T}}`) }
  with_wiki([("Template:T", "a")], () => {
    Peers.quirks.trouble = forbidding("titles=Page")
    since = checkpoint()
    run = preview("T", "b")
    expect run.exit_code == 1 and run.stdout.contains("400 (0 changed, 0 unchanged, 400 unchecked)")
    expect run.stdout.contains("couldn't be fetched: the wiki stopped answering (150 pages)")
    expect run.stdout.contains("There may be more pages")
    expect since.outgoing_calls("POST").count(call => call.contains("titles=Page")) == 5
  })
}

test "hidden pages aren't taken for a wiki that has stopped answering" {
  titles = List.filled_by(300, n => "P{n.zero_pad(3)}")
  for title in titles { Peers.save(title, `{{T}}`) }
  Peers.quirks.hidden = copy titles[..250]
  with_wiki([("Template:T", "a")], () => {
    run = preview("T", "b")
    expect run.exit_code == 1
    expect run.stdout.contains("Pages found: 300 (50 changed, 0 unchanged, 250 unchecked)")
    expect not run.stdout.contains("usage list") and not run.stdout.contains("stopped answering")
  })
}

// Answers any call about 300 pages with these fields for each.
fn same_for_all(fields: Str) -> FakeResponse {
  pages = List.filled_by(300, n => `{"ns": 0, "title": "P` + "{n}\", {fields}\}")
  FakeResponse { body: `{"query": {"pages": [` + pages.join(",") + `]}}` }
}

fn hidden_revision(year: Int) -> Text {
  `"revisions": [{"timestamp": "` + "{year}" + `-01-01T00:00:00Z", "slots": {"main": {}}}]`
}

test "the run gives up on a wiki just if its calls fail, however useless its answers are" {
  set_time_limit(120s)
  (reply, is_failure) = each(
    (FakeResponse { body: `{"query": {"pages": []}}` }, false),
    (FakeResponse { body: `{"query": {"pages": []}, "continue": {"round": "again"}}` }, false),
    (same_for_all(`"invalid": true`), false),
    (same_for_all(hidden_revision(2020)), false),
    (same_for_all(hidden_revision(2999)), false),
    (FakeResponse { status: 403 }, true),
    (FakeResponse { status: 0 }, true),
    (FakeResponse { body: "<html>" }, true),
    (FakeResponse { body: `{"batchcomplete": true}` }, true),
    (FakeResponse { body: `{"query": {"pages": 1}}` }, true),
    (refusal("readapidenied"), true),
    (refusal("ratelimited"), true),
  )

  // The reply goes to the six calls for the pages' texts, or to the six for their usage lists.
  Peers.quirks.trouble = Trouble {
    text: each("main&titles=P", "redirects&titles=P"),
    afterwards: reply,
  }

  for n in 0..300 { Peers.save("P{n}", `{{T}}`) }
  with_wiki([("Template:T", "a")], () => {
    run = preview("T", "b")
    expect run.stdout.contains("Pages found: 300 (")
    expect run.stdout.contains("the wiki stopped answering") == is_failure
  })
}

const pair: [(Str, Str)] = [("Template:T", "a"), ("A", `{{T}}`), ("B", `{{T}}`)]

test "a call that's refused as ratelimited is tried again, up to four times in all" {
  (refusals, calls, wanted) = each(
    (1, 2, Kinds { changed: ["A", "B"], unchanged: [], unchecked: [] }),
    (99, 4, Kinds { changed: [], unchanged: [], unchecked: ["A", "B"] }),
  )
  Peers.quirks.trouble = Trouble {
    text: "rvslots=main&titles=A%7CB",
    replies: List.filled(refusals, refusal("ratelimited")),
  }

  with_wiki(pair, () => {
    run = preview("T", "b")
    expect kinds(run) == wanted and Peers.record.troubled.size == calls
    expect run.stdout.contains("the wiki refused with ratelimited: No.") == (run.exit_code == 1)
  })
}

type Busy = ratelimited | too_many_requests | unavailable

test "any call waits for a busy wiki in the same way, however the wiki says that it's busy" (
  seed: u64,
) {
  set_time_limit(120s)
  var rng = random.new(seed)
  asked_wait = if rng.chance(0.3) { 5s } else { 0s }
  replies = List.filled_by(1 + rng.below(4), _ => {
    var reply = match one_of(edit rng, Busy.all) {
      :ratelimited => refusal("ratelimited")
      :too_many_requests => FakeResponse { status: 429 }
      :unavailable => FakeResponse { status: 503 }
    }

    if asked_wait > 0s {
      reply.headers.push(("retry-after", "{asked_wait.seconds()}"))
    }

    reply
  })

  // Each of these picks out one call. The edit makes the run read A's history, and then the logs.
  text = each(
    "meta=siteinfo",
    "titles=Template%3AT&tilimit",
    "main&titles=A%7CB",
    "rvstart",
    "letype=move",
  )
  Peers.quirks.trouble = Trouble { text, replies }
  with_wiki(pair, () => {
    Peers.save("A", "edited", Moment.from_seconds(4_000_000_000))
    run = preview("T", "b")
    expect (run.exit_code == 0) == (replies.size < 4)
    expect run.exit_code != 0 or kinds(run).changed == ["A", "B"]

    times = Peers.record.troubled
    expect times.size == min(replies.size + 1, 4)
    for index in 1..times.size {
      longest = 1s * (1 << (index - 1))
      expect max(longest / 2, asked_wait)
        <= times[index] - times[index - 1]
        <= max(longest, asked_wait) + 100ms
    }
  })
}

test "no other refusal is tried again" {
  Peers.quirks.trouble = Trouble { text: "main&titles=A%7CB", replies: [refusal("readapidenied")] }
  with_wiki(pair, () => {
    expect kinds(preview("T", "b")).unchecked == ["A", "B"] and Peers.record.troubled.size == 1
  })
}

test "whatever fails, no page gets a wrong verdict, and an incomplete report says so" {
  set_time_limit(120s)
  with_wiki(people, () => {
    whole = preview("--all Person", `{{{1}}}`)
    set_peer("wiki", :flaky(each(0, 60)))
    run = simulate(() => preview("--all Person", `{{{1}}}`))
    if run.exit_code == 0 {
      expect body_of(run) == body_of(whole)
    } else if run.exit_code == 1 {
      expect run.stdout.contains("\nUnchecked: ")
        or run.stdout.contains("\nThere may be more pages")
      named = kinds(run)
      expect named.unchanged.all(page => kinds(whole).unchanged.has(page))
      expect named.changed.all(page => kinds(whole).changed.has(page))

      // It may find more than a whole run, since it follows the list of any page that it can't
      // fetch.
      expect Set.of(named.all()).has_all(Set.of(kinds(whole).all()))
        or run.stdout.contains("\nThere may be more pages")
    } else {
      // It couldn't start, or the simulation ended it with SIGKILL or SIGTERM.
      expect run.exit_code is 2 | 137 | 143 and run.stdout == ""
    }
  })
}
