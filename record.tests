test decode {
  0x0000_0000 => :photon(0, 0)
  0x0271_0007 => :photon(7, 2500)
  0x3fff_ffff => :photon(16_383, 65_535)
  0x4000_0000 => :marker(0, Marker { edge: :start, frame: 0, row: 0 })
  0x4c01_4009 => :marker(9, Marker { edge: :start, frame: 3, row: 5 })
  0xbfff_ffff => :marker(16_383, Marker { edge: :end, frame: 15, row: 4095 })
  0xc000_0000 => :overflow
  0xffff_ffff => :overflow
}
