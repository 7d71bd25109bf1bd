{"turns":[
{"open_bag":"MIBILTVENIEJWNAETFODSUPEGRAQNOSESROHOSETLIPHACENMOYEERTTAROCUDDZEYUKAXSIRAGBIFAL"},
{"play":[[{"path":[9,0,0],"letter":76},{"path":[9,0],"letter":73},{"path":[9],"letter":77},{"path":[],"letter":66}],0]},
{"play":[[{"path":[1,4,3,0],"letter":86},{"path":[1,4,3],"letter":69},{"path":[1,4],"letter":73}],1]},
{"play":[[{"path":[8,0],"letter":84},{"path":[8],"letter":73},{"path":[10],"letter":69}],1]},
"swap_rack",
{"play":[[{"path":[9,1,0,0],"letter":70},{"path":[9,1,0],"letter":79},{"path":[9,1],"letter":80},{"path":[10,0],"letter":83}],3]},
{"play":[[{"path":[9,0,1],"letter":71},{"path":[8,4,4],"letter":85},{"path":[8,4,4,0],"letter":69},{"path":[8,4,4,0,0],"letter":68}],2]},
{"play":[[{"path":[8,2,0],"letter":82},{"path":[8,2],"letter":79},{"path":[8,3],"letter":65},{"path":[8,4],"letter":78},{"path":[8,4,3],"letter":83}],5]},
{"play":[[{"path":[8,1],"letter":69},{"path":[7,4],"letter":72},{"path":[7,4,0],"letter":79},{"path":[7,4,0,0],"letter":83}],7]},
{"play":[[{"path":[7],"letter":82},{"path":[7,3],"letter":79},{"path":[7,3,0],"letter":76},{"path":[7,3,0,0],"letter":69},{"path":[7,3,0,0,0],"letter":83}],4]},
{"play":[[{"path":[7,4,1],"letter":80},{"path":[7,3,1],"letter":65},{"path":[7,3,1,0],"letter":67},{"path":[7,3,1,0,0],"letter":72}],9]},
{"play":[[{"path":[7,3,1,4,3,0],"letter":73},{"path":[7,3,1,4,3],"letter":84},{"path":[7,3,1,4],"letter":69},{"path":[7,3,1,3],"letter":77}],10]},
{"play":[[{"path":[7,3,0,1],"letter":79},{"path":[7,3,0,1,0],"letter":89},{"path":[7,3,0,1,0,0],"letter":69},{"path":[7,3,0,1,0,0,0],"letter":82}],5]},
{"play":[[{"path":[7,3,0,0,1],"letter":69},{"path":[7,3,0,0,1,0],"letter":65},{"path":[7,3,0,0,1,0,0],"letter":82},{"path":[7,3,0,0,1,0,0,0],"letter":78}],12]},
{"play":[[{"path":[7,3,0,0,0,1],"letter":81},{"path":[7,3,0,0,1,1],"letter":84}],13]},
{"play":[[{"path":[7,3,0,0,1,2,0],"letter":68},{"path":[7,3,0,0,1,2],"letter":85},{"path":[7,3,0,0,1,3],"letter":67},{"path":[7,3,0,0,1,4],"letter":84}],6]},
{"play":[[{"path":[7,3,0,0,1,0,1,0],"letter":68},{"path":[7,3,0,0,1,0,1],"letter":79},{"path":[7,3,0,0,1,1,0],"letter":69}],15]},
{"play":[[{"path":[7,3,0,0,1,4,4,3],"letter":90},{"path":[7,3,0,0,1,4,4],"letter":65},{"path":[7,3,0,0,1,4,3],"letter":83}],16]},
{"play":[[{"path":[7,3,0,0,1,0,0,1],"letter":73},{"path":[7,3,0,0,1,0,0,1,0],"letter":82},{"path":[7,3,0,0,1,0,0,1,0,0],"letter":75}],8]},
{"play":[[{"path":[7,3,0,0,1,0,0,1,0,1],"letter":65},{"path":[7,3,0,0,1,0,0,1,0,1,0],"letter":66},{"path":[7,3,0,0,1,0,0,1,0,1,0,0],"letter":89}],18]},
{"play":[[{"path":[7,3,0,0,1,0,0,1,0,1,1,0],"letter":70},{"path":[7,3,0,0,1,0,0,1,0,1,0,1],"letter":65},{"path":[7,3,0,0,1,0,0,1,0,1,0,1,0],"letter":85},{"path":[7,3,0,0,1,0,0,1,0,1,0,1,0,0],"letter":88}],18]},
{"play":[[{"path":[7,3,0,0,1,0,0,1,0,1,1,3],"letter":74},{"path":[7,3,0,0,1,0,0,1,0,1,1],"letter":73}],9]},
{"play":[[{"path":[7,3,0,0,1,0,0,1,0,1,1,0,0,0,0],"letter":76},{"path":[7,3,0,0,1,0,0,1,0,1,1,0,0,0],"letter":69},{"path":[7,3,0,0,1,0,0,1,0,1,1,0,0],"letter":65},{"path":[7,3,0,0,1,0,0,1,0,1,2],"letter":78},{"path":[7,3,0,0,1,0,0,1,0,1,2,3],"letter":71}],19]},
"fasten_off",
{"open_bag":"ENLUDYEGQUTENITITROHSAJECKAPUBWAMTOLOFERNIHRIDOSSESOFRAESMEXZACILAVATYGEEBDNIROP"},
{"play":[[{"path":[7,3,0,0,1,0,0,1,0,1,0,1,4,3,0],"letter":69},{"path":[7,3,0,0,1,0,0,1,0,1,0,1,4,3],"letter":89},{"path":[7,3,0,0,1,0,0,1,0,1,0,1,4],"letter":69},{"path":[7,3,0,0,1,0,0,1,0,1,0,1,3],"letter":68}],19]},
{"play":[[{"path":[7,3,0,0,1,0,0,1,0,1,0,1,4,4,3,0],"letter":85},{"path":[7,3,0,0,1,0,0,1,0,1,0,1,4,4,3],"letter":71},{"path":[7,3,0,0,1,0,0,1,0,1,0,1,4,4],"letter":76}],20]},
{"play":[[{"path":[7,3,0,0,1,0,0,1,0,1,3,0],"letter":81},{"path":[7,3,0,0,1,0,0,1,0,1,3],"letter":85},{"path":[7,3,0,0,1,0,0,0,1,4],"letter":69}],10]},
"swap_rack",
{"play":[[{"path":[7,3,0,0,1,0,0,1,0,1,0,1,4,3,1],"letter":72},{"path":[7,3,0,0,1,0,0,1,0,1,0,1,4,4,0],"letter":65},{"path":[7,3,0,0,1,0,0,1,0,1,0,1,4,4,1],"letter":74}],22]},
{"play":[[{"path":[7,3,0,0,1,0,0,1,0,1,0,1,4,4,4,0],"letter":75},{"path":[7,3,0,0,1,0,0,1,0,1,0,1,4,4,4],"letter":65},{"path":[7,3,0,0,1,0,0,1,0,1,1,0,0,0,1],"letter":69},{"path":[7,3,0,0,1,0,0,1,0,1,1,0,0,0,1,3],"letter":83}],11]}
]}
