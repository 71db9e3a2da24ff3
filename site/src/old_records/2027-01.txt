4101 | 1 | Issued 1,000 sheets as pile A | 1,000 | 0 | 0 | -196
4101 | 2 | Began pass 1: Black + Cyan, front | 1,000 | 0 | 0 | -196
4101 | 3 | Plates hung and units inked | 1,000 | 0 | 0 | -196
4101 | 4 | Loaded pile A | 1,000 | 0 | 0 | -196
4101 | 5 | Register failed: 0.11 mm, 10 sheets used | 990 | 0 | 10 | -196
4101 | 6 | Register passed: 0.10 mm, 10 sheets used | 980 | 0 | 20 | -196
4101 | 7 | Ink readings failed: Black 1.62, Cyan 1.40, 10 sheets used | 970 | 0 | 30 | -196
4101 | 8 | Ink readings failed: Black 1.70, Cyan 1.48, 10 sheets used | 960 | 0 | 40 | -196
4101 | 9 | Ink readings passed: Black 1.63, Cyan 1.33, 10 sheets used | 950 | 0 | 50 | -186
4101 | 10 | Pile A ran out, 0 sheets jammed | 950 | 0 | 50 | -176
4101 | 11 | Pull at the end of the pile passed: 0.10 mm, Black 1.77, Cyan 1.47 | 950 | 0 | 50 | -176
4101 | 12 | Pass ended, both units washed | 950 | 0 | 50 | -176
4101 | 13 | Rub check on pile A passed | 950 | 0 | 50 | -176
4101 | 14 | Began pass 2: Magenta + Yellow, front | 950 | 0 | 50 | -176
4101 | 15 | Plates hung and units inked | 950 | 0 | 50 | -176
4101 | 16 | Loaded pile A | 950 | 0 | 50 | -176
4101 | 17 | Register passed: 0.05 mm, 10 sheets used | 940 | 0 | 60 | -176
4101 | 18 | Ink readings passed: Magenta 1.38, Yellow 0.98, 10 sheets used | 930 | 0 | 70 | -137
4101 | 19 | Pile A ran out, 0 sheets jammed | 930 | 0 | 70 | -128
4101 | 20 | Pull at the end of the pile passed: 0.05 mm, Magenta 1.52, Yellow 1.12 | 930 | 0 | 70 | -128
4101 | 21 | Pass ended, unit 1 washed | 930 | 0 | 70 | -128
4101 | 22 | Rub check on pile A failed | 930 | 0 | 70 | -128
4101 | 23 | Rub check on pile A passed | 930 | 0 | 70 | -128
4101 | 24 | Began pass 3: Warm red + Reflex blue, back | 930 | 0 | 70 | -128
4101 | 25 | Plates hung and units inked | 930 | 0 | 70 | -128
4101 | 26 | Loaded pile A | 930 | 0 | 70 | -128
4101 | 27 | Register passed: 0.05 mm, 10 sheets used | 920 | 0 | 80 | -128
4101 | 28 | Ink readings passed: Warm red 1.23, Reflex blue 1.48, 10 sheets used | 910 | 0 | 90 | -89
4101 | 29 | Pile A ran out, 0 sheets jammed | 910 | 0 | 90 | -79
4101 | 30 | Pull at the end of the pile passed: 0.05 mm, Warm red 1.37, Reflex blue 1.62 | 910 | 0 | 90 | -79
4101 | 31 | Pass ended, unit 2 washed | 910 | 0 | 90 | -79
4101 | 32 | Rub check on pile A passed | 910 | 0 | 90 | -79
4101 | 33 | Began pass 4: Green, back | 910 | 0 | 90 | -79
4101 | 34 | Plates hung and units inked | 910 | 0 | 90 | -79
4101 | 35 | Loaded pile A | 910 | 0 | 90 | -79
4101 | 36 | Register passed: 0.05 mm, 10 sheets used | 900 | 0 | 100 | -79
4101 | 37 | Ink readings passed: Green 1.18, 10 sheets used | 890 | 0 | 110 | -39
4101 | 38 | Pile A ran out, 0 sheets jammed | 890 | 0 | 110 | -30
4101 | 39 | Pull at the end of the pile passed: 0.05 mm, Green 1.32 | 890 | 0 | 110 | -30
4101 | 40 | Pass ended, inks left in | 890 | 0 | 110 | -30
4101 | 41 | Rub check on pile A passed | 890 | 0 | 110 | -30
4101 | 42 | Order changed to 870 sheets, agreed with Ms. Okafor | 890 | 0 | 110 | 0
4101 | 43 | Sent to finishing | 890 | 0 | 110 | 0
4102 | 1 | Issued 200 sheets as pile A | 200 | 0 | 0 | 38
4102 | 2 | Began pass 1: Black, front | 200 | 0 | 0 | 38
4102 | 3 | Plates hung and units inked | 200 | 0 | 0 | 38
4102 | 4 | Loaded pile A | 200 | 0 | 0 | 38
4102 | 5 | Pass ended, inks left in | 200 | 0 | 0 | 38
4102 | 6 | Job canceled | 200 | 0 | 0 | 38
4102 | 7 | Note: The café called it "off" | 200 | 0 | 0 | 38
4103 | 1 | Issued 600 sheets as pile A | 600 | 0 | 0 | -581
4103 | 2 | Issued 600 sheets as pile B | 1,200 | 0 | 0 | 7
4103 | 3 | Began pass 1: Black, front | 1,200 | 0 | 0 | 7
4103 | 4 | Plates hung and units inked | 1,200 | 0 | 0 | 7
4103 | 5 | Loaded pile B | 1,200 | 0 | 0 | 7
4103 | 6 | Loaded pile A | 1,200 | 0 | 0 | 7
4103 | 7 | Register passed: 0.05 mm, 10 sheets used | 1,190 | 0 | 10 | 7
4103 | 8 | Ink readings passed: Black 1.70, 10 sheets used | 1,180 | 0 | 20 | 46
4103 | 9 | Pull at 100 passed: 0.05 mm, Black 1.70 | 1,180 | 0 | 20 | 47
4103 | 10 | Pull at 110 failed: hickeys, 0.05 mm, Black 1.70. 10 sheets held | 1,170 | 10 | 20 | 38
4103 | 11 | Pull at 120 failed: scumming, 0.05 mm, Black 1.70. 10 sheets held | 1,160 | 20 | 20 | 28
4103 | 12 | Sorted pile A: 12 saved, 3 spoiled | 1,172 | 5 | 23 | 39
4103 | 13 | Pull at 130 failed: slur, 0.05 mm, Black 1.70. 10 sheets held | 1,162 | 15 | 23 | 30
4103 | 14 | Pull at 140 failed: set-off, 0.05 mm, Black 1.70. 10 sheets held | 1,152 | 25 | 23 | 20
4103 | 15 | Wrote off 40 sheets of pile A: Damp | 1,112 | 25 | 63 | -19
4103 | 16 | Pull at 500 passed: 0.05 mm, Black 1.70 | 1,112 | 25 | 63 | -16
4103 | 17 | Pile A ran out, 5 sheets jammed
4103 | 17.1 | Pile A ran out, 10 sheets jammed Correction: Recounted | 1,102 | 25 | 73 | -25
4103 | 18 | Loaded pile B | 1,102 | 25 | 73 | -25
4103 | 19 | Pull at 50 failed: creasing, 0.05 mm, Black 1.70. 80 sheets held | 1,022 | 105 | 73 | -104
4103 | 20 | Pull at 60 passed: 0.05 mm, Black 1.70 | 1,022 | 105 | 73 | -104
4103 | 21 | Pile B ran out, 0 sheets jammed | 1,022 | 105 | 73 | -98
4103 | 22 | Wrote off 30 sheets of pile B: Skid tipped | 992 | 105 | 103 | -128
4103 | 23 | Issued 300 sheets as pile C | 1,292 | 105 | 103 | 166
4103 | 24 | Loaded pile C | 1,292 | 105 | 103 | 166
4103 | 25 | Pull at 20 failed: slur, 0.05 mm, Black 1.70. 540 sheets held | 752 | 645 | 103 | -368
4103 | 26 | Rub check on pile A failed
4103 | 26.1 | Struck out Correction: Wrong pile
4103 | 26.2 | Rub check on pile A failed Correction: Right after all | 752 | 645 | 103 | -368
4103 | 27 | Sorted pile B: 50 saved, 0 spoiled
4103 | 27.1 | Struck out Correction: Not sorted yet
4103 | 28 | Tolerances changed. Register within 0.04 mm, density ±0.10, a pull every 15 min. Drying 45 min, and 20 more after a smear. Each pass is allowed 40 sheets and 2.5%. | 752 | 645 | 103 | -363
4103 | 29 | Pull at 80 failed: 0.05 mm, Black 1.70. 60 sheets held | 692 | 705 | 103 | -421
4103 | 30 | Pull at 100 passed: 0.04 mm, Black 1.80 | 692 | 705 | 103 | -420
