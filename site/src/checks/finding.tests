pub fn messages(found: [Finding]) -> List<Text> { found.map(it => it.message) }
