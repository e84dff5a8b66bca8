// The text of the result, which has the same form as a recording's.
import cores
import ./positions { Block }
import ./recording { sample_on }

const samples_per_chunk = 1 << 14

// The result's lines for the block's samples from index `from` up to `to`.
spec fn written(block: Block, from: Int, to: Int) -> [u8] {
  range_list(from, to)
    .flat_map(index => line_for(block.start + index, block.values.get(index) else 0) + ['\n'])
}

spec fn line_for(position: Int, value: Int) -> [u8] {
  signed_decimal(position) + [' '] + signed_decimal(value)
}

pub proof fn a_written_line_reads_back(position: Int, value: Int) {
  claim sample_on(line_for(position, value)) == (position, value)
}

// Returns the block's lines, in chunks that several cores have worked on.
pub fn chunks(block: Block) -> List<List<u8>> {
  claim result.flat_map(chunk => chunk) == written(block, 0, block.values.size)

  size = block.values.size
  starts = List.filled_by(size.ceil_div(samples_per_chunk), index => index * samples_per_chunk)
  texts = cores.map(starts, start => lines(block, start, min(start + samples_per_chunk, size)))
  proof chunks_join(block, texts)
  texts
}

// Returns the lines for the samples from index `from` up to `to`.
fn lines(block: Block, from: Size, to: Size) -> List<u8> {
  claim result == written(block, from, to)

  var text = List<u8>()
  for index in from..to {
    text.extend_number(block.start + index, 10)
    text.push(' ')
    text.extend_number(block.values[index], 10)
    text.push('\n')
  }

  text
}

proof fn chunks_join(block: Block, texts: [List<u8>]) {
  spec size = block.values.size

  require (texts.size - 1) * samples_per_chunk < size
  require every i, text in texts {
    text == written(block, i * samples_per_chunk, min((i + 1) * samples_per_chunk, size))
  }

  claim texts.flat_map(text => text) == written(block, 0, min(texts.size * samples_per_chunk, size))

  if texts.size > 0 {
    chunks_join(block, texts[..texts.size - 1])
    written_joins(
      block,
      (texts.size - 1) * samples_per_chunk,
      min(texts.size * samples_per_chunk, size),
    )
  }
}

proof fn written_joins(block: Block, middle: Int, to: Int) {
  require 0 <= middle <= to
  claim written(block, 0, to) == written(block, 0, middle) + written(block, middle, to)

  range_list_join(0, middle, to)
}
