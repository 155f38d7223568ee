// The steps behind the claims in pad.stet.
part of pad

proof fn a_span_holds_its_steps(start: Int, count: Int, step: Int, at: Int) {
  require step > 0
  claim (start <= at * step < start + count * step)
    == (start.ceil_div(step) <= at < start.ceil_div(step) + count)
  claim if step % 2 == 0 { count * step % 2 == 0 }
}
