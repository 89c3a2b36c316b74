// The four companies that share the river. Each has a creek, a dam, a brand and a mill.

pub table Owner | title: Str | creek: Str     | paint: u32 {
  garnet        | "Garnet"   | "Fox Creek"    | 0xf5402e
  amber         | "Amber"    | "Tamarack Run" | 0xf7b82e
  jade          | "Jade"     | "Loon Brook"   | 0x3ff0c0
  heather       | "Heather"  | "Moose Creek"  | 0xc678ff
}

pub const owner_count = 4

claim Owner.all.size == owner_count
