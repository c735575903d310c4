// A block of work that has one calculation throughout.
import ./rates { Calculation }
import ./work { Block }

pub data Piece { block: Block, calculation: Calculation }
