// The answer to a question about trees, which the records may not be able to give.

pub type Answer = no | unsure | yes

pub fn Answer.of(holds: Bool) -> Answer {
  if holds { :yes } else { :no }
}

pub table both(a: Answer, b: Answer) -> Answer {
  :no  | _    => :no
  _    | :no  => :no
  :yes | :yes => :yes
  _    | _    => :unsure
}

pub table either(a: Answer, b: Answer) -> Answer {
  :yes | _    => :yes
  _    | :yes => :yes
  :no  | :no  => :no
  _    | _    => :unsure
}

pub table opposite(answer: Answer) -> Answer {
  :yes    => :no
  :no     => :yes
  :unsure => :unsure
}
