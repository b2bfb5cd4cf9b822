// Which of the commission's papers is open.

pub table Paper | title: Str {
  exchange      | "Exchange"
}

pub var paper = Paper.exchange

pub fn turn_to(chosen: Paper) { @paper = chosen }
