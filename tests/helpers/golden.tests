// Saves that the first version with each layout wrote. Users have saves like them, so never write
// them again. If they stop reading, so have users' saves.
import codec
import fdr { Series }
import ./formats { Format }

const files = embed "../golden/"

fn file(name: Str) -> Text {
  (_, contents) = files.first_where(((each_name, _)) => each_name == name) else panic("no {name}")
  contents.utf8() else panic("{name} isn't text")
}

pub fn unhex(hex: Str) -> List<u8> { codec.from_hex(hex.trim()) else panic("not hex") }

// One series, in both formats. The first three are after the calls in `busy_series`, and the last
// is `granted_series`.
pub type Golden = original_lord | original_saffron | checksummed | floored

pub fn Golden.json(self) -> Text { file("{@name}.json") }

pub fn Golden.saved(self, format: Format) -> List<u8> {
  match format {
    :json => @json().into_bytes()
    :bytes => unhex(file("{@name}.hex"))
  }
}

pub fn Golden.read(self, format: Format) -> Series {
  format.read(@saved(format)) else panic("a golden save was refused")
}

// The list `both_rules`, in bytes. Each version wrote the same bytes for an array or a Deque.
pub type GoldenList =
  | original_list_of_one  // b0ef477 wrote this, of just the LORD series.
  | original_list         // 7bb3811 and b0ef477
  | checksummed_list      // f3523be
  | floored_list          // 8d17260

pub fn GoldenList.saved(self) -> List<u8> { unhex(file("{@name}.hex")) }
