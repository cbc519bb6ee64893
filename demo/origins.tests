// The fake origins that proxy.tests fetches from.
import tasks
import ./proxy { Origin }

// Answers with the path, and logs each fetch in Traffic.
pub data EchoOrigin {
  takes: Duration = 1s,
  stops_in: Duration = 0ms,
  panics_on: Fetches? = none,
  panics_after: Duration = 100ms,
}

// All the fetches of one page, or a Bool for each fetch in turn, where those past the end are
// false.
pub type Fetches = page(Text) | turns(List<Bool>)

pub EchoOrigin is Origin {
  fn fetch(self, path: Str) -> Origin.fetch {
    open = OpenFetch { turn: Traffic.begin(path) }
    has_bug = match @panics_on {
      some(:page(page)) => page == path
      some(:turns(turns)) => turns.get(open.turn) == true
      none => false
    }

    if has_bug and tasks.sleep(@panics_after) is :woke { panic("the origin's provider has a bug") }
    if tasks.sleep(@takes) is :woke { return :page(path) }
    _ = as_cleanup(() => tasks.sleep(@stops_in))
    :canceled
  }
}

unique type OpenFetch { turn: Size } cleanup Traffic.end(turn)

pub shared port Traffic = TrafficLog { now, begin, end }

// A fetch as the origin saw it. Times are in ms since the log was made.
pub data Span { path: Text, began: Int, ended: Int? }

pub data TrafficLog {
  made: MonotonicTime,
  spans: List<Span> = [],
  open: Int = 0,
  most_open: Int = 0,
}

fn TrafficLog.now(self) -> Int { (Clock.monotonic() - @made).ms() }

// Returns the fetch's turn, which is its position in `spans`.
fn TrafficLog.begin(edit self, path: Str) -> Size {
  turn = @spans.size
  @spans.push(Span { path, began: @now(), ended: none })
  @open += 1
  @most_open = max(@most_open, @open)
  turn
}

fn TrafficLog.end(edit self, turn: Size) {
  @spans[turn].ended = @now()
  @open -= 1
}

// Answers, after a second, with the edition that Newsroom had when the fetch began.
pub data NewsOrigin {}

pub NewsOrigin is Origin {
  fn fetch(self, _path: Str) -> Origin.fetch {
    edition = Newsroom.edition()
    if tasks.sleep(1s) is :woke { :page("{edition}") } else { :canceled }
  }
}

pub shared port Newsroom = Editions { edition, publish }

pub data Editions { latest: Int = 0 }

fn Editions.edition(self) -> Int { @latest }

fn Editions.publish(edit self) { @latest += 1 }
