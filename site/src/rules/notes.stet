// What has been written down about one exchange, by the player or by the reasoner.
import ./argument { Exchange, Voice }
import ./clues { Clues }
import ./rhythm { Beat, Rhythm, beats_in_bar }
import ./trick { Trick }

// For a beat, yes is a hit and no is a rest. For a trick, yes names it and no crosses it out.
pub type Mark = blank | yes | no

pub fn Mark.of(is_so: Bool) -> Mark {
  if is_so { :yes } else { :no }
}

// What a click turns this mark into.
pub table Mark.next(self) -> Mark {
  :blank => :yes
  :yes   => :no
  :no    => :blank
}

pub table Mark.opposite(self) -> Mark {
  :blank => :blank
  :yes   => :no
  :no    => :yes
}

pub fn Mark.allows(self, is_so: Bool) -> Bool {
  claim result == (self != if is_so { Mark.no } else { Mark.yes })

  self == :blank or self == Mark.of(is_so)
}

// Anything in an exchange that can be marked.
pub type Cell = beat(voice: Voice, beat: Beat) | trick(trick: Trick)

pub const all_cells: List<Cell> =
  beats_of(:dancer) + beats_of(:broom) + Trick.all.map(trick => Cell.trick(trick))

fn beats_of(voice: Voice) -> List<Cell> { List.filled_by(beats_in_bar, at => Cell.beat(voice, at)) }

pub fn Cell.is_true_of(self, exchange: Exchange) -> Bool {
  claim result == match self {
    :beat(:dancer, beat) => exchange.taps.has(beat)
    :beat(:broom, beat) => exchange.trick.reply_to(exchange.taps).has(beat)
    :trick(trick) => trick == exchange.trick
  }

  match self {
    :beat(voice, beat) => exchange.part(voice).has(beat)
    :trick(trick) => exchange.trick == trick
  }
}

// The marks on one voice's beats.
pub type Line { pub readonly hits: Rhythm = Rhythm {}, pub readonly rests: Rhythm = Rhythm {} }
  claim @hits.bits & @rests.bits == 0

pub fn Line.mark(self, beat: Beat) -> Mark {
  if @hits.has(beat) { :yes } else if @rests.has(beat) { :no } else { :blank }
}

fn Line.written(self, beat: Beat, mark: Mark) -> Line {
  Line { hits: @hits.setting(beat, mark == :yes), rests: @rests.setting(beat, mark == :no) }
}

pub type Notes {
  dancer: Line = Line {},
  broom: Line = Line {},
  pub readonly named: Trick? = none,
  crossed_out: [Bool; 4] = [false; 4],
}
  // No cross hides under a name, so a name that's replaced leaves a blank.
  claim if @named is some(trick) { not @crossed_out[Int(trick)] }

pub fn Notes.new(taps: Rhythm = Rhythm {}, knocks: Rhythm = Rhythm {}) -> Notes {
  Notes { dancer: Line { hits: taps }, broom: Line { hits: knocks } }
}

pub fn Notes.line(self, voice: Voice) -> read Line {
  if voice == :dancer { @dancer } else { @broom }
}

pub fn Notes.mark(self, cell: Cell) -> Mark {
  match cell {
    :beat(voice, beat) => @line(voice).mark(beat)
    :trick(trick) if @named == trick => :yes
    :trick(trick) => if @crossed_out[Int(trick)] { :no } else { :blank }
  }
}

// A reply has one name, so naming a trick rubs out the name that was there.
pub fn Notes.write(edit self, cell: Cell, mark: Mark) {
  claim @mark(cell) == mark
  claim every voice: Voice {
    every beat: Beat {
      other = Cell.beat(voice, beat)
      other == cell or @mark(other) == old @mark(other)
    }
  }

  claim every trick: Trick {
    other = Cell.trick(trick)
    is_renamed = cell is :trick(_) and mark == :yes and old @named == trick
    other == cell or @mark(other) == if is_renamed { Mark.blank } else { old @mark(other) }
  }

  // Notes that were true of an exchange still are, if the new mark is.
  claim every exchange: Exchange {
    if old @agree_with(exchange) and mark.allows(cell.is_true_of(exchange)) {
      @agree_with(exchange)
    }
  }

  match cell {
    :beat(:dancer, beat) => @dancer = @dancer.written(beat, mark)
    :beat(:broom, beat) => @broom = @broom.written(beat, mark)
    :trick(trick) => {
      @crossed_out[Int(trick)] = mark == :no
      if mark == :yes { @named = trick } else if @named == trick { @named = none }
    }
  }
}

// Whether there's still something to find out here. Once a trick is named, the others are settled.
pub fn Notes.is_open(self, cell: Cell) -> Bool {
  @mark(cell) == :blank and not (cell is :trick(_) and @named is not none)
}

pub fn Notes.is_wrong(self, cell: Cell, exchange: Exchange) -> Bool {
  not @mark(cell).allows(cell.is_true_of(exchange))
}

// Whether every mark is true of the exchange.
pub spec fn Notes.agree_with(self, exchange: Exchange) -> Bool {
  (every beat: Beat { @line(:dancer).mark(beat).allows(exchange.taps.has(beat)) })
    and (every beat: Beat { @line(:broom).mark(beat).allows(exchange.knocks().has(beat)) })
    and (every trick: Trick { @mark(:trick(trick)).allows(exchange.trick == trick) })
}

pub spec fn Notes.keep_known_hits(self, clues: Clues) -> Bool {
  every voice: Voice {
    every beat: Beat {
      if clues.about(voice).known_hits.has(beat) { @line(voice).mark(beat) == :yes }
    }
  }
}

// Whether the hits and the trick are just those of the exchange. Nobody has to mark the rests.
pub fn Notes.spell_out(self, exchange: Exchange) -> Bool {
  @dancer.hits == exchange.taps and @broom.hits == exchange.knocks() and @named == exchange.trick
}
