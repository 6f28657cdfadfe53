// The islands that have a pier. Each is named for a plant, and has that plant's color.
pub table Port | title: Str | hex: u32 {
  rowan        | "Rowan"    | 0xf2503c
  gorse        | "Gorse"    | 0xffc82e
  harebell     | "Harebell" | 0x3f9bff
  samphire     | "Samphire" | 0x3fdc8a
  thrift       | "Thrift"   | 0xff94c8
  heather      | "Heather"  | 0xa56bff
  yarrow       | "Yarrow"   | 0xf6f3e6
}
