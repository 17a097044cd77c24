# One farm in a made-up census.
code_page 037

farm:     zoned 9(6)
holder:   text 16 refused all "*"
workers:  zoned 99 refused 99
income:   packed S9(7)V99 refused all hex "FF"
debt:     packed S9(7)V99 refused all hex "FF"
filler 2

kind: text 1
overlay by kind {
  arable when "C" {
    irrigated: packed 9(4)V9
  }
  livestock when "L", "P" {
    cattle: packed 9(3)
    sheep:  packed 9(5)
  }
}

crop_count: zoned 9
repeat crops 3 slots counted by crop_count {
  code:     text 3
  hectares: packed 9(3)V99 refused 999.99
}
