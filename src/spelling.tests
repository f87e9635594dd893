expect key("L’E\u{301}TÉ") == key("l'été")
expect key("ete") != key("été") and key("masse") != key("Maße")
