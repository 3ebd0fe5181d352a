test "a mark appears under its letter and beside its number" {
  var chart = Chart()
  chart.mark([Square { column: 2, row: 6 }, Square { column: 25, row: 6 }], '#')
  lines = chart.draw().lines().map(line => Text(line))
  expect lines[0] == "    A B C D E F G H I J K L M N O P Q R S T U V W X Y Z"
  expect lines[7] == " 7      # . . . . . . . . . . . . Q . . . . . . . ,   #  7"
}
