// The order of the table. Only claims use this.
import ./drag { Amounts }

// A recommended seedling's line of the table.
pub spec data Entry { name: [u8], amounts: Amounts }
