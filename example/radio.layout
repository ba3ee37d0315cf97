# The settings of a handheld radio.
order little

magic    text 4
version  u16
owner    text 10
volume   u8
trim     i16 big
serial   bytes 4
count    u8

channels[count] {
  name   text 8
  hertz  u32
  eq[3]  i8
}

timeout  u16
check    u16 = sum
