// Finds operations by the types of their inputs and outputs.
//
// Register operations and conversions in a Catalog, and search it with the signature that you want.
// Each Match says how to bind, reorder and convert its operation to get exactly that signature.

pub module

import scan
import ./src/adaptation
import ./src/catalog
import ./src/defaults
import ./src/limits
import ./src/ranking
import ./src/syntax
import ./src/types

pub type Catalog = catalog.Catalog
pub type Defaults = defaults.Defaults
pub type InvalidDefault = defaults.InvalidDefault
pub type NoSuchOperation = catalog.NoSuchOperation
pub type Limits = limits.Limits
pub type Unfinished = catalog.Unfinished
pub type Match = ranking.Match
pub type Kind = ranking.Kind
pub type OperationId = ranking.OperationId
pub type Type = types.Type
pub type Signature = types.Signature
pub type Bindings = types.Bindings
pub type Adaptation = adaptation.Adaptation
pub type Wire = adaptation.Wire
pub type UnwiredInput = adaptation.UnwiredInput
pub type Step = adaptation.Step
pub type Conversion = adaptation.Conversion
pub type Cost = adaptation.Cost
pub type ParseError = scan.ParseError

// Reads a type such as "Map<Text, 'value>", where the quote marks a variable.
pub fn parse_type(text: Str) -> Type fails ParseError | TooDeep { syntax.parse_type(text) }

// Reads a signature such as "(List<'a>, Int) -> 'a". A side with one type needs no parentheses.
pub fn parse_signature(text: Str) -> Signature fails ParseError | TooDeep {
  syntax.parse_signature(text)
}
