// The air over the lake. It's a reverb made of four delays, each of which feeds all the others.

type Delay { samples: List<F64>, at: Int = 0, output: F64 = 0.0 }

fn Delay.new(length: Size) -> Delay { Delay { samples: List.filled(length, 0.0) } }

// What comes out is a little duller than what went in.
fn Delay.feed(edit self, sample: F64) {
  @samples[@at] = sample
  @at = if @at + 1 < @samples.size { @at + 1 } else { 0 }
  @output += 0.45 * (@samples[@at] - @output)
}

// This is an all-pass filter. It blurs a click, which would otherwise come back as a flutter.
fn Delay.smear(edit self, sample: F64) -> F64 {
  delayed = @samples[@at]
  fed = sample + 0.6 * delayed
  @feed(fed)
  delayed - 0.6 * fed
}

pub type Echo { smears: List<Delay>, delays: List<Delay> }

// The lengths are primes, so that the echoes seldom line up.
pub fn Echo.new() -> Echo {
  Echo {
    smears: [Delay(241), Delay(613), Delay(1051)],
    delays: [Delay(2411), Delay(3167), Delay(3989), Delay(4931)],
  }
}

// At 0.5 the echoes would never die away.
const feedback = 0.41

// Returns the left and the right.
pub fn Echo.next(edit self, sample: F64) -> (F64, F64) {
  var input = sample
  for edit smear in @smears { input = smear.smear(input) }

  (a, b, c, d) = (@delays[0].output, @delays[1].output, @delays[2].output, @delays[3].output)
  @delays[0].feed(input + feedback * (a + b + c + d))
  @delays[1].feed(input + feedback * (a - b + c - d))
  @delays[2].feed(input + feedback * (a + b - c - d))
  @delays[3].feed(input + feedback * (a - b - c + d))
  (a + c, b + d)
}
