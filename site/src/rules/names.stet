// Names for lakes and islands.

const stems: List<Text> = [
  "Alder", "Heron", "Bramble", "Otter", "Quill", "Juniper", "Marrow", "Plover", "Sedge", "Tansy",
  "Curlew", "Willow", "Ember", "Fennel", "Grebe", "Hazel", "Linnet", "Moss", "Newt", "Osier",
  "Pike", "Rook", "Sorrel", "Teal", "Umber", "Vetch", "Wren", "Yarrow", "Bittern", "Clover",
  "Dipper", "Elder", "Foxglove", "Gorse", "Harrier", "Iris", "Kestrel", "Larch", "Mallow", "Nettle",
  "Oriole", "Pipit", "Rowan", "Snipe", "Thistle", "Vole", "Whin",
]

const waters: List<Text> = ["Mere", "Tarn", "Water", "Pool", "Loch"]
const lands: List<Text> = ["Isle", "Holm", "Cay", "Skerry", "Ait"]

// Each number has a name of its own. When the words run out, they come round again with a count.
pub fn name(number: Size, is_water: Bool) -> Text {
  if number == 0 { return "The Sea" }
  kinds = if is_water { waters } else { lands }
  words = "{stems[(number - 1) % stems.size]} {kinds[(number - 1) % kinds.size]}"
  round = (number - 1) / (stems.size * kinds.size) + 1
  if round == 1 { words } else { "{words} {round}" }
}

expect name(0, true) == "The Sea"
  and name(1, false) == "Alder Isle"
  and name(2, true) == "Heron Tarn"

expect Set.of(List.filled_by(1000, number => name(number, true))).size == 1000
