// How all three commands print a number. Only claims use this.

pub spec fn field(number: Int, then: u8) -> [u8] { signed_decimal(number) + [then] }
