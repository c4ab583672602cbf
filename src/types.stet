// Says which changes to a field's type an old car can live with.
import ./numbers { is_valid, max_number, max_value, min_value }

pub type Scalar =
  | int32
  | int64
  | uint32
  | uint64
  | sint32
  | sint64
  | fixed32
  | fixed64
  | sfixed32
  | sfixed64
  | float
  | double
  | bool
  | string
  | bytes

// What has numbers in each kind of type, and the least and greatest of those numbers.
pub table Kind | member: Str | min: Int  | max: Int {
  message      | "field"     | 1         | max_number
  enum         | "value"     | min_value | max_value
}

// Whether a field, or an enum's value, can have the number.
pub fn Kind.allows(self, number: Int) -> Bool {
  match self {
    :message => is_valid(number)
    :enum => min_value <= number <= max_value
  }
}

// A `kind` is none if the type is declared in a file that wasn't given with the field's.
pub type Value = scalar(Scalar) | named(identity: Text, kind: Kind?) | group(identity: Text)

pub type FieldType = single(Value) | repeated(Value) | map(key: Value, value: Value)

// Whether a car that knows a field as `known` reads all that can be `sent` in it, as it was meant.
pub fn is_readable(sent: FieldType, known: FieldType) -> Bool {
  claim if sent == known { result }

  match (sent, known) {
    (:single(a), :single(b)) | (:repeated(a), :repeated(b)) => is_value_readable(a, b)
    (:map(key_a, a), :map(key_b, b)) => is_value_readable(key_a, key_b) and is_value_readable(a, b)
    else => false
  }
}

// Unlike ==, this allows for a type whose kind is known on only one side.
pub fn is_same(a: FieldType, b: FieldType) -> Bool { is_readable(a, b) and is_readable(b, a) }

fn is_value_readable(sent: Value, known: Value) -> Bool {
  match (sent, known) {
    (:scalar(a), :scalar(b)) => a == b or is_narrower(a, b)
    (:named(a, some(kind_a)), :named(b, some(kind_b))) => a == b and kind_a == kind_b
    (:named(a, _), :named(b, _)) | (:group(a), :group(b)) => a == b
    else => false
  }
}

table is_narrower(sent: Scalar, known: Scalar) -> Bool {
  :int32  | :int64            => true
  :uint32 | :uint64 or :int64 => true
  :sint32 | :sint64           => true
  :string | :bytes            => true
  _       | _                 => false
}

// How the wire format encodes each integer type, and the least and greatest values that it holds.
type Encoding = varint | zigzag | four_bytes | eight_bytes

spec fn integer_format(scalar: Scalar) -> (Encoding, Int, Int)? {
  match scalar {
    :int32 => (:varint, -(1 << 31), (1 << 31) - 1)
    :int64 => (:varint, -(1 << 63), (1 << 63) - 1)
    :uint32 => (:varint, 0, (1 << 32) - 1)
    :uint64 => (:varint, 0, (1 << 64) - 1)
    :sint32 => (:zigzag, -(1 << 31), (1 << 31) - 1)
    :sint64 => (:zigzag, -(1 << 63), (1 << 63) - 1)
    :fixed32 => (:four_bytes, 0, (1 << 32) - 1)
    :sfixed32 => (:four_bytes, -(1 << 31), (1 << 31) - 1)
    :fixed64 => (:eight_bytes, 0, (1 << 64) - 1)
    :sfixed64 => (:eight_bytes, -(1 << 63), (1 << 63) - 1)
    :float | :double | :bool | :string | :bytes => none
  }
}

// One integer type can follow another exactly when an old car decodes it the same way and has room
// for all its values.
pub proof fn integers_are_never_misread(sent: Scalar, known: Scalar) {
  claim if integer_format(sent) is some(a) and integer_format(known) is some(b) {
    is_readable(:single(:scalar(sent)), :single(:scalar(known)))
      == (a.0 == b.0 and b.1 <= a.1 and a.2 <= b.2)
  }
}
