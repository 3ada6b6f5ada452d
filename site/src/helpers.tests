import ./committee/send { Copier }

// A browser that won't copy.
pub data Refusing {}

pub Refusing is Copier {
  fn write(self, _link: Str) -> Copier.write { :refused }
}
