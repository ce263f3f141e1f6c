// The layout of a line. A cell is one column's bytes as they stand in the line, escapes and all.

import ./column { Column, tag_columns }
import ./problem { Problem }

// Six words come before the tags, and three after the dash.
const first_tag = 6
const words_after_dash = 3

// The position of the first lone dash among the line's words, or their count if there's none.
pub spec fn dash_of(line: [u8]) -> Int { line.parts(' ').find("-") else line.parts(' ').size }

pub spec fn tags_of(line: [u8]) -> [[u8]] {
  if dash_of(line) < 6 { [] } else { line.parts(' ')[6..dash_of(line)] }
}

pub spec fn tags_named(tags: [[u8]], column: Column) -> [[u8]] {
  tags.filter(tag => tag.cut(':').0 == column.name.bytes)
}

pub spec fn is_well_formed(line: [u8]) -> Bool {
  words = line.parts(' ')
  not line.has('\n')
    and 6 <= dash_of(line) < words.size - 3
    and words[2].has(':')
    and every column in tag_columns { tags_named(tags_of(line), column).size <= 1 }
}

pub spec fn cell_of(line: [u8], column: Column) -> [u8]? {
  if not is_well_formed(line) { return none }
  words = line.parts(' ')
  dash = dash_of(line)
  match column {
    :mount_id => words[0]
    :parent_id => words[1]
    :major => words[2].cut(':').0
    :minor => words[2].cut(':').1
    :root => words[3]
    :mount_point => words[4]
    :options => words[5]
    :shared | :master | :propagate_from | :unbindable => {
      (try tags_named(tags_of(line), column).first()).cut(':').1 else []
    }
    :fs_type => words[dash + 1]
    :source => words[dash + 2]
    :super_options => words[dash + 3..].join(" ")
  }
}

// `column` is none if the problem is with the line as a whole.
pub data Fault { column: Column?, problem: Problem }

// The line ends, or has its lone dash, before this column. A line needn't have any tag.
pub spec fn lacks(line: [u8], column: Column) -> Bool {
  words = line.parts(' ')
  dash = dash_of(line)
  match column {
    :mount_id => dash < 1 or line.size == 0
    :parent_id => dash < 2
    :major => dash < 3
    :minor => dash < 3 or not words[2].has(':')
    :root => dash < 4
    :mount_point => dash < 5
    :options => dash < 6
    :shared | :master | :propagate_from | :unbindable => false
    :fs_type => words.size <= dash + 1
    :source => words.size <= dash + 2
    :super_options => words.size <= dash + 3
  }
}

spec fn lacks_first(line: [u8], column: Column) -> Bool {
  lacks(line, column) and every other: Column {
    if Int(other) < Int(column) { not lacks(line, other) }
  }
}

// The line's layout really has this problem, and at this column.
pub spec fn is_at_fault(line: [u8], column: Column?, problem: Problem) -> Bool {
  blamed = column else return problem is :line_break and line.has('\n')
  match problem {
    :missing => lacks_first(line, blamed)
    :no_dash => lacks_first(line, blamed) and not line.parts(' ').has("-")
    :repeated_tag => tag_columns.has(blamed) and tags_named(tags_of(line), blamed).size > 1
    else => false
  }
}

pub type Line {
  head: [[u8]; first_tag],
  tags: List<[u8]>,
  fs_type: [u8],
  source: [u8],
  super_options: List<u8>,
}

pub fn Line.split(line: [u8]) -> Line fails Fault {
  claim succeeds == is_well_formed(line)
  claim if fails fault { is_at_fault(line, fault.column, fault.problem) }
  claim if succeeds {
    every column: Column { result.cell(column) == cell_of(line, column) }
  }

  if line.is_empty() { fail missing(:mount_id) }
  if line.has('\n') { fail Fault { column: none, problem: :line_break } }

  // Empty words are kept, since a mount whose source is "" has two spaces in a row.
  words = line.split(' ').list()
  dash = words.find("-") else words.size
  if dash > 2 and not words[2].has(':') { fail missing(:minor) }
  if dash < first_tag { fail missing(head_columns[dash]) }
  if dash == words.size { fail Fault { column: :fs_type, problem: :no_dash } }

  tags = words[first_tag..dash]
  for column in tag_columns {
    // Either value would be a guess.
    if named(tags, column).size > 1 { fail Fault { column, problem: :repeated_tag } }
  }

  tail = words[dash + 1..]
  if tail.size < words_after_dash { fail missing(tail_columns[tail.size]) }

  // The last column takes the rest of the line, since 9p prints its spaces unescaped.
  Line {
    head: [words[0], words[1], words[2], words[3], words[4], words[5]],
    tags,
    fs_type: tail[0],
    source: tail[1],
    super_options: tail[2..].join(" "),
  }
}

// Returns none for a tag that the line lacks. The cell of a tag that has no value is empty.
pub fn Line.cell(self, column: Column) -> [u8]? {
  match column {
    :mount_id => @head[0]
    :parent_id => @head[1]
    :major => @head[2].cut(':').0
    :minor => @head[2].cut(':').1
    :root => @head[3]
    :mount_point => @head[4]
    :options => @head[5]
    :shared | :master | :propagate_from | :unbindable => {
      (try named(@tags, column).first()).cut(':').1 else []
    }
    :fs_type => @fs_type
    :source => @source
    :super_options => @super_options
  }
}

// The column that each word begins with, before the tags and after the dash.
const head_columns: [Column; first_tag] = [
  :mount_id,
  :parent_id,
  :major,
  :root,
  :mount_point,
  :options,
]

const tail_columns: [Column; words_after_dash] = [:fs_type, :source, :super_options]

fn missing(column: Column) -> Fault { Fault { column, problem: :missing } }

fn named(tags: [[u8]], column: Column) -> List<[u8]> {
  tags.filter(tag => tag.cut(':').0 == column.name.bytes)
}
