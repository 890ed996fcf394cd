import ./helpers { tiles_of }

test "a mold that's given again, even turned, counts once, the way up that it came first" {
  names: List<Text> = [
    "blank,stem,stem,blank",
    "ribbon,blank,blank,blank",
    "stem,stem,blank,blank",
    "blank,stem,stem,blank",
  ]
  expect parse(names) == tiles_of(".ss. r...")
}

test "a mirror image is another mold, unless a turn gives it too" {
  expect parse(["stem,stripe,blank,blank", "stem,blank,blank,stripe"]) == tiles_of("sd.. s..d")
  expect parse(["stem,stem,blank,blank", "stem,blank,blank,stem"]) == tiles_of("ss..")
}

test "the first bad name is reported" {
  expect parse(["stem,stem,stem,stem", "stem", "vine"]) fails BadName { name: "stem" }
}
