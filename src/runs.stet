// Steps through the runs of digits in a text.

const digit_bytes = ascii_set("0123456789")

pub type Run {
  pub readonly before: Str,  // This is all the text since the previous run, or since the start.
  pub readonly digits: Str,
  pub readonly after: Str,  // This is all the text up to the next run, or up to the end.
  text: Str,
  start: Size,
}

fn Run.at(text: Str, start: Size, before: Str) -> Run {
  end = text.skip(start, digit_bytes)
  tail = text[end..]
  after = tail[..tail.find_in(digit_bytes) else tail.size]
  Run { before, digits: text[start..end], after, text, start }
}

pub fn Run.first(text: Str) -> Run? {
  start = try text.find_in(digit_bytes)
  Run.at(text, start, before: text[..start])
}

fn Run.end(self) -> Size { @start + @digits.size + @after.size }

pub fn Run.is_last(self) -> Bool { @end() == @text.size }

pub fn Run.next(self) -> Run? {
  if @is_last() { none } else { Run.at(@text, @end(), before: @after) }
}

pub fn Run.previous(self) -> Run? {
  if @start == @before.size { return none }
  head = @text[..@start - @before.size].trim_end_chars(digit_bytes)
  last_digit = head.bytes.find_last_where(byte => byte.is_digit())
  Run.at(@text, head.size, before: if last_digit is some(at) { head[at + 1..] } else { head })
}

// Replaces what's after each run, from first to last, or keeps it if `replacement` gives none.
pub fn replace_after_runs(text: Str, replacement: fn(Run) -> Text?) -> Text {
  var replaced = "", done = 0, next = Run.first(text)
  while next is some(run) {
    if replacement(run) is some(after) {
      replaced.add(text[done..run.end() - run.after.size])
      replaced.add(after)
      done = run.end()
    }

    next = run.next()
  }

  replaced.add(text[done..])
  replaced
}
