// Reads the product file: at the start, and again before a sheet is saved.
import io
import ./failure { Failure }
import ./pipes { is_pipe }
import ./products { Catalog }

pub fn load_catalog(path: Path) -> Catalog {
  products.read_catalog(io.read_text(path)) catch e {
    fail Failure { message: "can't load the products: {e}" }
  }
}

// Products that come through a pipe can be read just once.
pub fn can_be_reread(path: Path) -> Bool {
  (not is_pipe(path)) catch e { fail Failure { message: "can't load the products: {e}" } }
}

// Says why, if the file no longer gives these products.
pub fn change_in_products(path: Path, catalog: Catalog) -> Text? {
  claim if result is none { last io.read_text(file, _) returned _ and file == path }

  now = {
    if is_pipe(path) { fail io.error(path, :not_file) }
    products.read_catalog(io.read_text(path))
  } catch e {
    return "the product file can't be read: {e}"
  }

  if now == catalog { none } else { "the product file has changed" }
}
