test may_be_cut {
  :nothing, 4095      => false
  :nothing, 4096      => false
  :whole_line, 4094   => false
  :whole_line, 4095   => true
  :whole_line, 4096   => false
  :part_of_line, 4094 => false
  :part_of_line, 4095 => true
  :part_of_line, 4096 => true
}
