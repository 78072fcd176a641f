expect thickness_text(10) == "10 mm" and thickness_text(1.5) == "1.5 mm"
