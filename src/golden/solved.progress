‚wæèÁm™‚í‚„zß0ù¬üúGlog.txtX ~›{í`1ƒd%d4Ü4£Şàå}ûéh¹õgp„'X'battery 7.9 V, panel 41 C, all is well
tátF”èÂhmÖš