// The seedlings whose rows are waiting to be scanned together.
//
// Every command reads a text in the same way. It adds the seedlings that it wants to a batch, and
// deals with them all when the batch is full or the text ends.
import ./rules/file { Plant }
import ./scan { Layout, Scan }
import ./seedlings { Seedling }

// Each seedling's letters are the scan's row with the same index.
pub type Batch { pub scan: Scan, pub readonly seedlings: List<Seedling> = [] }

pub fn Batch.new(layout: Layout) -> Batch {
  claim result.is_ready(layout)

  Batch { scan: Scan(layout) }
}

// It's empty, and takes rows of this layout.
pub spec fn Batch.is_ready(self, layout: Layout) -> Bool {
  @scan.layout == layout and @scan.rows == 0 and @seedlings.is_empty()
}

// The seedlings are all in this text, and the scan has just their rows.
pub spec fn Batch.is_from(self, text: [u8], layout: Layout) -> Bool {
  @scan.layout == layout and @scan.rows == @seedlings.size and every i, seedling in @seedlings {
    seedling.is_in(text, layout.tested)
      and @scan.added[i] == seedling.plant(text, layout.tested).letters
  }
}

pub spec fn Batch.plants(self, text: [u8]) -> [Plant] {
  plants_at(text, @seedlings, @scan.layout.tested)
}

spec fn plants_at(text: [u8], seedlings: [Seedling], tested: Int) -> [Plant] {
  seedlings.map(seedling => plant_at(text, seedling, tested))
}

spec fn plant_at(text: [u8], seedling: Seedling, tested: Int) -> Plant {
  if seedling.is_in(text, tested) {
    seedling.plant(text, tested)
  } else {
    Plant { name: [], letters: [] }
  }
}

pub inline fn Batch.is_empty(self) -> Bool { @seedlings.is_empty() }

pub inline fn Batch.is_full(self) -> Bool { @scan.is_full() }

// Returns false, and adds nothing, if the seedling's row has a byte that isn't a letter.
pub inline fn Batch.add(edit self, text: [u8], seedling: Seedling) -> Bool {
  spec layout = old @scan.layout
  proved require @is_from(text, @scan.layout) and seedling.is_in(text, @scan.layout.tested)
  claim @is_from(text, layout) and result == seedling.has_letters(text, layout.tested)
  claim @plants(text)
    == (old self).plants(text) + if result { [seedling.plant(text, layout.tested)] } else { [] }

  is_valid = @scan.add(text[seedling.row_start..])
  if is_valid { @seedlings.push(seedling) }
  is_valid
}

pub fn Batch.clear(edit self) {
  claim @is_ready(old @scan.layout)

  @seedlings.clear()
  @scan.clear()
}
