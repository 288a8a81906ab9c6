// The grades that the cooperative and its buyers give to logs, from best to worst.
import fields

pub table Grade | letter: Str | meaning: Str {
  a             | "A"         | "Straight, with no knots or cracks"
  b             | "B"         | "A few sound knots, or a slight bend"
  c             | "C"         | "Many knots, a bend or wide sapwood"
  d             | "D"         | "Cracked, hollow or badly bent"
}

pub Grade is fields.Fields
