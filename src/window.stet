// Chooses which of a record's samples are analyzed.

// The samples from `first` to `last`, including both. All three are indexes into the record.
pub type Window { pub readonly first: Size, pub readonly pick: Size, pub readonly last: Size }
  claim @first < @last
  claim @first <= @pick <= @last

pub fn Window.size(self) -> Int { @last - @first + 1 }

// The window that the user asked for, counted in samples.
pub data Request {
  pick: Int,
  before: Size,
  after: Size,
  min_samples: Int,
  settling: Size = 0,  // how many samples at the record's start can't be used
}

pub type BadWindow = pick_outside | unsettled | no_length | too_short(size: Int, minimum: Int)

pub BadWindow is Shown {
  fn text(self) -> Text {
    match self {
      :pick_outside => "the pick is outside the record"
      :unsettled =>
        "the pick is too early: the filter takes 3 seconds divided by its lowest corner to settle"
      :no_length => "the window doesn't start before it ends: it's a single sample"
      :too_short(size, minimum) =>
        "the window holds {size} of the record's samples, but the minimum is {minimum}"
    }
  }
}

// How many samples are both usable and asked for, if the pick is usable.
spec fn available(request: Request, record_size: Int) -> Int {
  min(request.before, request.pick - request.settling)
    + 1
    + min(request.after, record_size - 1 - request.pick)
}

pub fn clip(request: Request, record_size: Size) -> Window {
  // No window is too short or reaches outside the record.
  claim if succeeds {
    result.last < record_size and result.last - result.first + 1 >= request.min_samples
  }

  // Nor does it hold a settling sample.
  claim if succeeds { result.first >= request.settling }

  // It has just the samples that were asked for and that the record has, after the settling ones.
  claim if succeeds {
    result.pick == request.pick and every index in request.settling..record_size {
      (result.first <= index <= result.last)
        == (request.pick - request.before <= index <= request.pick + request.after)
    }
  }

  // A refusal gives the true reason, and nothing else is refused.
  spec size = available(request, record_size)
  claim if not (0 <= request.pick < record_size) {
    fails BadWindow.pick_outside
  } else if request.pick < request.settling {
    fails BadWindow.unsettled
  } else if size == 1 {
    fails BadWindow.no_length
  } else if size < request.min_samples {
    fails BadWindow.too_short(held, minimum) and held == size and minimum == request.min_samples
  } else {
    succeeds
  }

  claim never panics

  pick = request.pick
  if not (0 <= pick < record_size) { fail BadWindow.pick_outside }
  if pick < request.settling { fail BadWindow.unsettled }
  first = max(pick - request.before, request.settling)
  last = min(pick + request.after, record_size - 1)
  if first == last { fail BadWindow.no_length }

  window = Window { first, pick, last }
  if window.size() < request.min_samples {
    fail BadWindow.too_short(window.size(), request.min_samples)
  }

  window
}
