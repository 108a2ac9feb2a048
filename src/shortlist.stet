// Keeps what each site would add to one obligation, and finds the one to work on next.
import ./outlook { Outlook }
import ./units { People }
import ./work { Action }

pub data Candidate { site: Size, action: Action, gain: People }

table rank(action: Action) -> Int {
  :restore or :restore_and_unshare => 0
  :unshare                         => 1
  :open or :open_and_unshare       => 2
  :build                           => 3
}

fn Candidate.order(self) -> (Bool, Int, Int, Size) {
  (@action is not :restore | :restore_and_unshare, -@gain.units, rank(@action), @site)
}

fn comes_first(a: Candidate, b: Candidate) -> Bool { a.order() < b.order() }

// A site's place in the queue.
pub type Entry =
  | absent          // It has nothing to add, as every site has at first, so it needs no entry.
  | waiting         // It needs a new entry before the next site is chosen.
  | queued(People)  // The gain that it was queued with, which is never less than its real one.

pub data Score { gain: People = 0, entry: Entry = :absent }

// An entry whose gain is too high is put right when it comes first. One that's too low might never
// come first.
fn Score.has_outgrown_entry(self) -> Bool {
  match @entry {
    :absent => @gain > 0
    :waiting => false
    :queued(gain) => @gain > gain
  }
}

// Nothing is queued until a site has to be chosen, so many changes to a wide site queue it once.
pub type Shortlist {
  pub readonly scores: Map<Size, Score>,
  waiting: List<Size>,
  queue: Heap<Candidate>,
}

pub fn Shortlist.new() -> Shortlist { Shortlist { scores: Map(), waiting: [], queue: Heap() } }

pub fn Shortlist.add(edit self, site: Size, change: People) {
  edit score = @scores.get_or_insert(site, Score {})
  score.gain += change
  if score.has_outgrown_entry() {
    score.entry = :waiting
    @waiting.push(site)
  }
}

// Returns none if no site has anything to add.
pub fn Shortlist.best(edit self, ahead: Outlook) -> Candidate? {
  claim every site, _ in @scores { (old @scores).has(site) }
  claim if result is some(best) { @scores.has(best.site) }

  while @waiting.pop() is some(site) { @enqueue(site, ahead.action_for(site)) }

  while @queue.peek() is some(first) {
    score = @scores[first.site]
    if first.gain == score.gain { return first }

    // Its gain has fallen, or else a later entry has replaced this one.
    @queue.pop(comes_first)
    if score.entry == :queued(first.gain) { @enqueue(first.site, first.action) }
  }

  none
}

fn Shortlist.enqueue(edit self, site: Size, action: Action) {
  edit score = @scores[site]
  if score.gain > 0 {
    score.entry = :queued(score.gain)
    @queue.push(Candidate { site, action, gain: score.gain }, comes_first)
  } else {
    score.entry = :absent
  }
}
