pointing cgde9a82faBI6d8c7efhegc29daB3H16E49G94FcBgE18G51D89B6Cda32eFGhIe9G8a4FcBh62I7caed
pointing 4GhBaiceFe217c6hdi63i8deagBh17D2ci6eBf3i5A4hgi4ef8G21cAhfei2g34ceB1g469hgiDcfHeB1
pointing C1d6hbe97e8Bd79ACFgi63Ae4BhAgeidF3H2id38b16ge6b8eCgidAhe1gi32FDdFi25hg1C23gAF4h5i
pointing 5Hadib63G69b7cehdaCd7a8feibDFe9bca78Ba38674ei97Hed1cbfGedf1i2hcHCFBg4i15A29cehgf4
pointing 2dcEif7ah89f1bg54cGea3dh9fbfBe8gc1Id3HID5AFB7da7IF2CHeif8Bc5DGAE72FA4H39ac4GhiBE6
pointing 4H7if35b1AEfdGbi3HC9bE8Ad7f5B4HA7ficF19Cbe78dGCH6id1e2h4CG5fb1ii7Abdhcfe2F51Ci8d7
pointing 34ie6hbgag5bdAiFcha68c72Dei6hcIdG5Abig52h13Fdba4FcEhI7Dba75F98ChiFaBcg4EEcgh9da26
pointing hd92CgAf5Egf1dh3I223AIfe48g91Geh3fBddB5f9A7ChCfh7Bde19g94hAfB531h3de2Igf6eBCg98dA
pointing hgbc9EaD64I61gb8ceac5F4hI7bc1D5hg2FI6bh4A9Ge3ge9Bc6D1hE8ag2c6idBD3iF15h79Fgh5dcba
pointing 4FBe8IA3gAC9gBdfe8H5GCf12Id7IAf32dHeeB6Hdg9AccHD91egf2BA34iHe7f6DEAgc8BiI7HB5fcd1
pointing degbi86ach6b31gi5dca9e4Fg826gcabE8dii8a6c4b7ebd5gHiac619hd5B3Fge2Fh73d9agc49FAeBh
pointing 9e7b364a8bDcGahif58f14iecgbFae3hbgi4G32ifD58a4hiae7bcfcbhfd91e71GfebCHdi5i487A6b3
pointing A8dcibEfGIBcgfE841f75dH1bc9dC29AGf58GEI846Abc81fbe37Id3DG6bH91e291egDcHfEFHAcid7b
pointing EDA8Gc96bGhcbif4A5ibf514cG8Di2feah37f5h4C7a2i31GiHb5df8CD769bEa2F9adeGHcA75cb8fid
pointing 43IAeg6Bh7H2FI4A5Ca6eCh2gD9eD8g1Ib36baceDFhIg69gB3h4Ae8ea4gcI6Bc7F9Ba5H4IB4hFeC71
pointing bcd81gf959gaCEfbhdh6e24IcgaeafDH3G294H9GFB1E372C5IAhdfciga24e6hfebiCHda714hf75icb
pointing b3f8aeI7dai8fd7Cb5gd5Ib316HEfag984cb3biaedgH6Hg423feAIi135fb8dg6Eg4HA2icD8bCg9F5A
pointing 6Dah2e7cii5bcg64ah3ghia4E26bi4Fhacg5e1c2i7h6D8FgDec1ib12e7fhiD3Dh91cbf5ggc6e4ibh1
pointing fe3bhgia4g2a9d5hcf8idc1fbgE4H6AE2g9cIC57F84BAa7b4CI5F8eagh9cfd2bdh6g1c5i3fiebd1hg
pointing chF4baei72e9cf7da8dG1ehifbcA687C5I425IBAdhCG673D2I685AhBeiac7fd6ag8ed2c99dcfg2ahe
pointing bc64A7iHEgD5IFH2c1i1HB3E4gFhgc5bA6Di5ib6g4ca8af4Ch9gEbch9G5Ba6D4E7AIF8bcfba8D35ig
pointing 4Fi78e3bA18eibCdgFcbg4A6i5He3867ib14FADbcHeig97be4168cg4F8I2AcehicAeDg62be1c67hd9
pointing AgIb6d538ehfcIgBADcdB5h1697fc8gd5I2A92dfAhg53g1e9Bc8dF2531g6dhIhfAdEICgB497h3bAFE
pointing 693hgB1eDbGhe1dfcIa4e9f3gbh7CD2e89fA5ABdifch7IH67c1ed2hfi3d7B1edeaf2ihgCCB7AHE496
pointing 1fBghc5die84a923gf3gIe6dh2ai2gdAh6CedA36g52ihfe8cBid1gb9eh3agf4hC694g15Bgd1bEfih3
pointing ig6A5h2D35cA2iD7FHh2DgcfA9EghE3fi41bAi3e4b8gff42hA7ECib1IDhcF5gce8fg1Ib44f7i2e3HA
pointing I1f2hd537H5di3Gafb7b3fEadhi59ghb36dacdb5a6ighaF84GIc25bcEafh7I4dgac9bH5F689GD5b1c
pointing a2C6iDgh5eFiaHg324dHg2e3a6i7AE84bi3FbCdiFahegf9hG35bd1i5f3g8dab841ebiFgC3GBDa6e9H
pointing FD25ghi3aCGAi4f8bEHE9ba3dg616Gci5bdhd83gfb15iiBE1hdg637CH4EI6abEA6h2gCidB9Dfc15hg
pointing 8gB5f4caI5cIgh12fdDF1i2cE7892chAFdE7ahgc4eiBF6deBgih3129dA5g6Hcca86iBgd5gEF4c8ai2
claiming bgdf895ac3aie7dfhb8e6bAc9dg5D81b6cG99CADeGhb67FB9c81e4db5cIa7f8aigH6bdc5fH374EbIa
claiming fcbGh4ia5aeicfBh47hDG59A2cfi7chb5Df1b1h4g6e9c4fe1cIg8bGB6I18CED39DFEGabh5HA2DCFGI
claiming Abf78edi3ce4bi1fg8h9gcd6e1biD51bHC6G7f1ieC8b4b3hdf71eie1b8Gdi3F4gC6Ai2he6hie32gdA
claiming iha7fec4247e1cBhf9Cf2i8DG51ai7Be6Dh3eBDC1hfig6Ch4Gi1Be84Ce2A9gf2afhi7e3475ifD3BAh
claiming HG5A392F4cb1eFd7HI96D8BGacE61CbE8IdgehGdICfabbdI7Afh53deHfG2c91Ac2IHe4gf7I634A5BH
claiming hgCdIfb5a2idh51g3ffE17b39dhE6HA79CB4d1gchbf9e3bi64ea8gAd69c85gbg3b51dHf9I8EbfgdAc
claiming 4ha7c2ief5bci1fh47I7fhe4cb1aeg6icb8d29HADGF35c6deb8agi8ab4feg9c74Ic8aef2Fce2g9Da8
claiming decF79h1bibaHE4gc6gF83BAd5Ih9g2a65d3f4eICHA2G3a25d7F9he3dGF29hA1hf4Icbgeb7i18ecfd
claiming I8fAc24g5DA2ge6I8ce3g49HAbf8g9e6dCabf218g359dCdei2a7f8Bfdc17H5ig9H6de2ca1e32HiF4g
claiming g92f3E8daC6H4Gai251d5b8if3gieacd7bfH8bc516dg9fgd8ibaecb3ga6H5I458igb4c1fda6i5c78b
claiming BECF9GD81I7Dah536Bfha43B5I7a35Ig6hbD8biEadgC6gdf3bh15i4f7h59baCE127FCi4h39hb4afgE
claiming g9ehA4C2f83bgEfi14afdb3ihg52eaCD7fihcgi685adBfdh9BAge39hgD6BECA41FEICB87e2c1GHD6I
claiming 3A9E46H7BFDgcHBeAIe82gi1cD69bHaf7d53g5dicHb6A13f2edgI84fc8gi12ebiedacFhgh7A62e9c4
claiming bh61i74c5Ai58cd7bf4gcbE6ih1hegfAb39d9dbcheaf7c61dGiheb7ai5Fhbd3FC4ib15Gh5b87d36ai
claiming AEDI87Bfchgc2A64I569BE3Dh7acD9hBa65g5Fhgicad2B17Fde9chg8aC6ie244c61e2ghiiBe47Hcaf
claiming Di13Geh6BF3e2hai4G827ifDAC5A4ifebG83Cfh4i7EBA57baChF9D9eCGbf418B8dea9C7FG1fhd32EI
claiming 81fgBCdieIed86AgC23g2dE9h1fgbAC456hie3hI1fb4gfd927hAeCd9e6Hb3g11fgE34ibhbhCAIge64
claiming 6B8C4aIg57CIef2HDaD51Hg9BfCH74IeFa3bI6ba3ge8de1CdbH69gaIe7HC42fbHG6aDCe93Dfb9e7a8
claiming hD9g3Eabf3BgI6ah45f1EB4h93g4c15GBfihb7h6a9c5diEFDh37a2a64C5gb8i58ba9fdg3gich2d5fa
claiming 8BDfea9Gci5678cbd1AcG4i2f8e2ficad75hDahEGicbfE73BfHai4c8B1d7efi6DAI2583GGi5Hcfda2
claiming Cd5g2H1fibagf9ed838IF314EB7a6i4hbgce4g3aEf2i8ebhic7f1d6ea843ig278be6icdaiC4b7a8ef
claiming Efia3Ghd28aCbDIE76Gbd5f83aIB3FH7D9511EGcIbfh4948f5Ag2cDh59b3afg37aDHfbi56ibG1EDch
claiming d3g1hE2iffB8C49gaEaIe2g6hd3B89EfDa37eAdGiCfBh37FHaB45i8EC6B1igdIFB45G3haGD1IC8E6B
claiming 7DhB1CfiEC92HEF74Aa5fD97Bh3ebca64h7iDA9GHB5CFh6G93edab6Ga32Hi5di85FDa32Gbcde7iaf8
claiming 3edfibA87igF14hBCEbahCe79D6d3gh6iea2ah25g34Fi6ieb1dh7C5d39hfgbagbad35fih86IgbACE4
claiming bCf8ea74Ie9aGdb36hdGh3f9a52FDCI8E2A775IBacF841H2d7fICE31d5B7hIFh67aidE2ci25fc8dGa
claiming iAgdC28Fe6b87eadi33edi6habg7cb1hef4i8I5C4F2G1A4fbG9eC8bhce9dga64fiha73e2eg16bcihd
claiming b15f9GcdH9f7cD8abe3HD1E2FGIe9b76dHa38caiBedf74GfH31E9babc5G6IH4fDI2HC7e1GeHd1i23f
claiming e639gd2ha2hi1efc7d4agc8Bi6eieDhc76aBa72f4i85chc62aeDiGC4eg9hAB6g2hDf1ec9fi1eB374h
claiming 8bf3eGidAd1Cfb9eHG7e9d8a3f2AdgI3f8b5FC2E4H1GI9H5a7bfCD3g8b9e4a6bia8fdg5Cefdga3bi8
naked_pair Cb78a9Ef4adibef3g85Hfdg3Iabf3a5HgB49gi8cbd1ef25dif1G8cHGe6CbDI14F3aieHbg9ab7D86ce
naked_pair 5fcai7d8bahibfde3g7Dbc8eaI682F5GAI43Dg59C62aH39adb8g652adh5cfg9f5hgdicBai3g6abhE4
naked_pair H54fcgiaB97Ad5B3fhBC6hiagd5EF89G4BC1CA95268gd4BG3A86EI7dBafi5hcAI3g8Ed26FhEBdc19g
naked_pair 15Cdf9bHGd6978baE3GHbEaCifd5Ia37d82fCd8fba5GIf27H95Cd1bGfaCHdiE8CdI5671biaE2dGf38
naked_pair EIB8DF71CC4ABgifh57FH5C1D2IFGiA2he34H2eC6da9g13di5gbfhI5c4a2hg62HgFiEc4aD16gh3iEb
naked_pair 9ab8ecd67edf29gHAc8gcaF4eI2Be7c8a9d6d3HFBIA7e6I1g4e2ch7bI4cHFe1cfeI12Ghd18deG6cb9
naked_pair af8iec7b4ibd6Hga5cecgd21if8HICAF24G521EHgdC967D63ieHab6ha23iEdgd5Bga8fci3g9edF2ha
naked_pair G32hD6e918IFe1b4cg45Ai7cbhfbgecF4h1IfD9g8a3bec1h2IefgDeFga3hi42ah4F2ige392C4Eg16h
naked_pair f7ibHe3d1aBhc4gIef3Ed96a87bgIf4Bc18e5dcaGhfb9h12eI6dcgd67h59ba3ihag3befd2C5fAdg9h
naked_pair b8a43f97e7f4ieH2caI5CGBAHD6e49c1b6HG8cbf7dea9fa7e8i32d1GHbfed9cDb6Aic7e8c95H47A6b
naked_pair 6aGhDcbe9Cd526i7hABiha75cdfH72c5ai64AF4Gib8ce95CF8D17BGbf41heicEh1i364bG4CiEbGfA8
naked_pair 1f5bGdIC8BC7H9EA4FdIHfCA72EeAc7bI8fD7db1f8eI3fH9Ed3bAGc21dHgfeII7fc5b4HA8edIAf3g2
naked_pair 5afh9CD7b4b7faEihchic274afeah5Gf9BC43f4aEB8i72Gi3DH6eafcb581gDiiEhDBG3a6g4aI3Feb8
naked_pair gib4efc1hde8iA3g263afh27dieihceD2F7aag5fci8dbb6d1ghiechda76eBC962G3IA5HDe3IBh4AFG
naked_pair i6815bcgDEG2D3FHA94cAig8befhb9gA4fc574cfbei811ef3Hi4bgbAD8igef36hGe4C1ibcieb6174h
naked_pair G5bc6ahd9hICdB71EFd6aI5h3bGB84E7IFC13G9adf2h55AFh3B79dFb5G9cd1hAd72hEIFc9cHf1dE7b
naked_pair deH7b3916fb7ahi3dE1Cifd5bGHCi18egfb427ecfdA898Dfia27eCeAb4cfHi7if4bgh5cA7835i1dfB
naked_pair EI27ac8dFGcFdh5b9aAHd69b5c72a7he4if36dcibGah59eH3fa7b43F1b79dEHH7I5dfcabDB5AC86GI
naked_pair ci256g1d8aFdi3857BeghabdiFc9h5gabdc6d16chi72e2cgdef8i1hBifgecAdf4189cBeg7e3B416Hi
naked_pair 7d38a2Fe9feaI7dbchh92ec6adG265GdHcIaa8G3I5d6bdCiBFa875egh6bc91diafd8gebc3bd1e97h6
naked_pair e42IH3af7c9fe7Ab8dGH1dfbe9Cage6Cdi2hfB41I87Cei3hgb5dafb5ghaf3did6cb5ih7a8ai3dg65b
naked_pair i7c1f5Dhb4f5hib71c2h13GDiEF64hGEi2CA3aGDbhfi5ei2fcah47hefIA73B4G24Ehc1F9aci2D6E7H
naked_pair gfh9dCAb5aic752f48bdEf8Ag3iEh7d1I2f3d3bhfGE9a9a6C2E4hgc5db7Hiaf82a596cgd6GIaC4HEb
naked_pair 5CB1fH7Ida8d3iG2EfFGid5BA83ieC2da8F72dHF7ieC17a6eh3dBI42ai3eFGHhi5Ga6c4BcF7hB4iA5
naked_pair A9Fghe24c8G3aBD5IfD529cf8agfChea9dg2eAd273ifh7Bi4fhaceID7fe238aBH1CDg6e9C65hIag2d
naked_pair 5cdih2ga6h92gfacEd1gf5dcibhD5A3I78FB9F8B5D1C7CB78A6E4Ifdiac8bg5ghcfBe49a2ae4gifh3
naked_pair 4fe7Hcbaiag8dI2f3ebc9fe1g8di87a4ec2feDb8c6igaC1FI2G45HH5C2fI1Dgg9D3aH5fBfbaeg4HI3
naked_pair 17h2DEfI32ce6gIh14d9fhA3gbef2g3i1d5H8adebgcf9c5i4f8b7Aefc1hbI4g74aIc6eH29hbge4a36
naked_pair ieD3af87bHgCb4ie1fabfeg89D3ef1ib4g383ib7H1fe448g6ec1bi6D58cgbiaB3Ha9edfgG19df2cHe
naked_pair EG3DIhf1b62H15G4ci4IAbC67hea5ghb39dfhfbg4IaeccD96aeh2ggc49hbef1IA5C64B78b8fega3id
hidden_pair GFECH4A298dc1bIFegIb17e6ch43h9FDA5gbD1b537I6hEG6BIH4C12id8f57acFcgDa2hi515h9gCBdf
hidden_pair BDE3f8i1giGae2D3hfCh67Ai24e8BCAgeD69G1I4C6H5B65DihBAG3d37fi15Bhei2h4gfCaa6h2e3gid
hidden_pair DA96723EH8bcIdEF1gF5gachdibid63bagh5bch4e7Afi1gehf92dcgibeaFH3dc8agidEb6EF42839GA
hidden_pair Bged1c89ffH3eI7d12AdI6HBeg3g2dce9a68Ie1H6d2cg83F2gai4e5fgad8cbi31H9bf7edd92g3efHa
hidden_pair DfgHAe32IAhIBf34e7Ceb9gD61hI7eF38bD1b317D986e8DF52AG9Ce14Ch2igf6b31igehDg98DefACb
hidden_pair ADGB6h39e58ICA72dfFCBIe4hgaBi48geaf3g5F1C2i8d3aHfD95BgifE4hAgCBhg35Bfd19d21g9Cfeh
hidden_pair Hief4Bcag14fcG9he2g3BH51Di6iBgE8fa3d6a4IBC7h5C5hG1dfbi5fa23gi4h2gc4Ihe61DhiA6ebgc
hidden_pair ge8cB4Fi1cDb1iFg8ei6ag8eb3D23gf1H5DId8e9g3A6Bfa9e4BC78e9cd6ah2ga2dhc7ief8gf2ei4ac
hidden_pair e7ic4bAH61b8GefIDCf438iA2GEd9gf25cAH2ca9h4fE7hfe17cd9Bie4bf783AgabDch5F93hfe1iG2D
hidden_pair da7ibcehf86Eg1dic22icf58a7d58Db9ac67GB6cHe4aI13Id7fB58i5a86bGd36dbe3gh91cghadi6be
hidden_pair 6ciBe41GHD21678iecGhec9aFB43ifGhbe4aad7ice8fbb5hadfci79GBH6CDaeHfd51723IEA34BIGH6
hidden_pair eafbgch94gIchDaf5b8Db69Ega3CG41BHI6E1F5D3I2G8b8ige64CA6egc84ab9i2HeagcDf43aifbeHg
hidden_pair 4Gc8EIb16a5bF37hdih9f4ABc5gead79H6CB2FGCDAEI8CH9B65aGdg2aEh4i6cfde92Cg8a93hAg6db5
hidden_pair eiaD8B3gfgch9AFd2efB4G53Ia8a7B3FHed98ef1I4gc29dcEB7F8a2fg84I1ecc1ibG5hfddh5f3Abig
hidden_pair 4B51gih3fGAfc5hBDiC9hfbd17EAD2Efc98GE7I4H2f1cH63iag5BDI57bcad6hBHdg9fcEaF3aHd57I2
hidden_pair 3aeF9Hd7bf2dCAG9hEhIGD25a63aGc8d6e2I9efGcBha4d8b1e9fCG74I28ACEFbC8EFDG9ae6aI7Cbd8
hidden_pair fGaD53hIbDb96HA7ec3heI2G4faA9C2F8EDG7D8EAI3B6bef3G4I1HEa4h3bfG9hf7aI52cDIcb74fahe
hidden_pair CdaE2h7ifeib6Gah3dgf8349Aeb2CDIH75FAH5fBAci4gAg94Efcb8dbg8956ACI1CGF2dheFH5A3Dbgi
hidden_pair 4cgbhaE9ffa59cDghB8ibf57C14if1c25h4g2gdhafiE3E8c74i6BA32i16hDg5gdfEi21chA5hDgcBf9
hidden_pair 6ghe19b3d1e432G8ifcib6Hdea7ed68cBagi21idgef83Hcgif14be7heAI6cdbiF1B437e8d2c75Hif1
hidden_pair hfb7EI3DA17C24F9HEIedAC8FGB2ahDg3e6I4cg9f5Ba8f9e8aBDc7cda5bGhIFeh6C91g24gb9Fh4aeC
hidden_pair cG154i2h6eBfcghi14dih2fAe3G83gi5FAdB6EB1h4cg9iAdg2ch65A6Ehi7dBC78idcBFEA2d3F157iH
hidden_pair C2edfh17id8Fi17BCeA9G2eCFHd6D37HiEa2eAhcbfDiG9GBad58f3hFIeg4C2abCd69aG5hg51hcbI4F
hidden_pair 54H6GB9C12fiCaDgeHag38e9Dbf7eD9HFCabf3b147e8iHiaEB3fg4iag4C82feDbeGFAhi33h6BI5a47
hidden_pair ca547BH69I4BfhEa3g7FHC1IBED27i1fdc85Ecdhbgiaf68aiE3g42HBgE4afi3a5cbifD7H49fg385Ba
hidden_pair cebGD69816GA8EIbc4IH41CB7F5bfi4g3aehg1e2f8c4iDch9a5fbg1B6eI48gc8DGcB1eI65936HGDAB
hidden_pair BD39GF1H5hi5AB3F74A6GDHEBciigDe6H3abfe12c98Dgcb8g4AeifehIFaDg2c43B8eG9fa7a6cI24eh
hidden_pair hFdgca2e9Bei4h6c1G3agi5bhdfDG35BHIF1a85Fig42C6iBca47heidah6ceg2e2h1g9fcd7c6bdeaih
hidden_pair fEBGd8i13d7ac2i85fiHcfaEdbGB948GC5F11F74E23H95C8if174BGDEBifaChH29a3df7E31F5hGbid
hidden_pair Cg9f4B8aeBDehagfi31HF3i542gd23a89g5ffi8Egc2dae1g42f38ii612c4eg87eBifhacdHC4g5a9fB
naked_triple 1b6eh3GDi37h9daE2fi5dbgfCAh6AEDI823G2iG3F5Dh1h437abfi5dcafeIh7Bg6ihb4a53ehb1cg9f4
naked_triple d79hC52FA1eBdiFchgh3FBA7de9c2eA69hg4ih4EGB1cF6Ag34He9B2iC6hDg1egdhieAFB3eF17BC94h
naked_triple D3f7h9b1eahib3efdg2ge1Fdi389dg8ABcE66ah543gb95BcIG6dh186bdI1Eg3gidC5hafbC5a6b7h9d
naked_triple 59GBH14CFd6cGeIa2hah24cFGief2dA73e8iig15b86dcc5h96db7agciFd58abb1fHiGc5dhd53abi67
naked_triple a5hC29G6dcdB6E7hAiFG9D1HEC22iEGhC64AD67AiB35hh13EFDib77hfB4e1icecd9G1bhfi2a83fd7e
naked_triple ha6e342iGe7i28adC6bCd6Gi5aha4GC6bih5fi5HDG1bC3hba9ef7dib3DE8Gfa4faG23h5iGE891F3DB
naked_triple 7Di6bc85aa8fdge9Bceb3haiG4fcfa5id27h4Gb1f8EC9h95bc7FAdb5hcdf1iGia4ghbC6EF37iE1Dh2
naked_triple eh37a6iBddGa9hbC5f92f43e7h1C4beGa69h1feCIhbD7h97FbDA3e7E8B69D13b3dae7hfifai8d35Gb
naked_triple fiaeh4b37DGbaI3he638ef7B14IiDch56GbaE17BCI68Dhbf74aeica54C6hI722Ch9aGDFE76I4BECAH
naked_triple eB6h9c7daiac247heFdgheFa2ciB87F1D59CA3E9B8D6GF49G3E12HgF2DHICaeced176ihBhi1C5B6gd
naked_triple 5i6h1g24ca37dbefh9hBDc6iagECGH9db5166aieGcDB8452AH6cigGhaf3diEB2fEgIa83Di43b5h7f1
naked_triple b3dh6ga95a6ecdi782hig5ba3dFi8a6ecdBgGE29146CHcdFgh2i5aeB9dg6haC613bihe7d47ha3eb6i
naked_triple bF7da8ciEHd5Gic61bA3I2feG48i5H6db1cGdG6eca8bicb1iH7d5F68cae9b7dG94cbf5HaEAb8Gd9Fc
naked_triple caD69278efhBCge9daeIGAh42F3hg6ED1cI2bd18395GF9cE7BF4ah1b94ehfcgdf3BAgheIg58963Abd
naked_triple 12cID5G8f5GfH13dbidi826GAceh17Fedci26d2Aci8e73eighB61dghde219fcbcA49Feg8i6e3gHb41
naked_triple fEc42Ahg927AH6Id3e84IEC7baF4hb9eCafggc56a89bdiafGd2eh3cid2HFg51E6hA7Dc921bgC95fdh
naked_triple EI63GA4B8a7chbdE692HDI5F37AgFadc2i8ecBhaiefdgd5i7fhbacI15b4GhC664Gehca9b8C2fa97ed
naked_triple c8E79bda6d7baeF3hiFi1ch4bG525h61Gicdac6HDi7EbiDgb35h618Fi4ga5bcga4ebcF9H5bci68a4g
naked_triple I6d1e23g8AH7ic4e62CBeg8fidAFCIdah7b54g8cbe1i62e1fgidhcGABh9cFEd89F5da2cG5D32F7H1I
naked_triple c15b4GF9h2FDhiac7EhGIecfbA41D6GE89cbI826A345GGE34bi1H66BachegdIE3gifdhb1D9ha7b56c
naked_triple 7481IC6ebB9A5dfghCECFHBg9Adda2f8e39g3egI1dbf8H69C7b1deig5dCAhbfabdgf8e3iFH3BE9471
naked_triple dahIc62eg9gf24eah3Ebc81gI6428dGfc5iafC1E9H7dbGI5dBaf3835Ia82dgf8dbf79Ca5af73edhbi
naked_triple EAhibdgf3Dfb53gi1hC79hf12de25f7aHc9dGd1cib8efI8cfd5a72HC54gi62aA9db86Ecg6bgaEcdHi
naked_triple 3iBdgaH6Edg56hcB9Ahf1i2534GfeIgah42C2d7ecf9A8a83BidEGFI1836B7EDE2Fhd71CIG3DaeiFH2
naked_triple 4EigHf3a2f723adie8AH3eB96dgb1fi73dhehCga4ebifiDe26hg3AGI46ea8bC3BAHI756D5F8dCbag9
naked_triple 1edH7fBI3iCgd2af5hf82eIC1gde9a64Bh3gbgh3e9dfaC4fa87e2Igf3baH94ed1ig6eChb8bei3dga6
naked_triple 5c8bi67a4abgEdhcfif49a3gh5b9g4ca2E8fH617E942CB5c8fd9g1c8ei2a64ggafDhcbie4i26gE1c8
naked_triple I48e72AfcgB3iafdhe65a8cdgiBB19G4HCE6D3Fa5ih2g8GEf2c91DeIBcH7F41ahgdfe2cicfd29a57h
naked_triple bHeFI41cgFA3HB7E94I4gA5CHb6e3Hd69Gab1GfeHBcd9DbI37Af8e7eDI1hb6c89b7Cf4eaCf12DeIgh
naked_triple bgdfAeH3ii8egd3af26ACB8I4571eb46h7iCcdhiegbafgi6c21ed8829e3dfg14Fg1iBC8ee3Ahgfibd
hidden_triple ge4C216h93fighDe21hbaife3DgaIC64H2geF8EBgCa9Ddg2a59HFCbd7eafiCh53hDiBga69a683g4eb
hidden_triple a5hDg3f2IigB6hae4cfDc2e9gh1DB1G358I68ifADBce75C789F2AD2fe3a4ighg1iEf8dcbc8d9bga6e
hidden_triple d8e9gfcAB2gcdH19eF1f9c52dH7f42eiHAGc5i8acg6B4gcafBd89e8ed26i7c1ca78debF9ibfga3e4H
hidden_triple e6ci2a47Hig4hefBa3haB4cg5iF7IHB6D351aDe3H9FBG236a7eHD9FH9GD2ACE4eafic7HBc27e1hI6D
hidden_triple 8baD3IF57DGE6haB3I9C6BEGah4gahif4c25Bf3h7e4ia54i1BchGf3ibeaf7d8f8dgi2Eac15gc4hif2
hidden_triple D5Gb1ih6CChFeDg9b1Ab9F3h47eEF3D92ahg2IA8G6EC4GDH15C6ibi12g8D3ef8G4CFebaif3Ei2ag4h
hidden_triple 638GD9E1Bd9g12eCfhebach6digg8i61DBe3af28537di3edI72A8fbaf4chigeigce61h2dh4e2ig631
hidden_triple dEBg3ah6i6a72ih5dC8ICF541GBgc9ehFdba5d8c1b7i6abFidg3ehIH416EBC7BF1dg39h5C7Eh2iFad
hidden_triple AGF8cbEd94BI5G63HACE8d1ib678cd2fgi1egieaHcdbfb6aie4gc851CG2H6IDFD73I1HE29HBfd5AGC
hidden_triple caBdifg8E45g8acifB9fhgE23d1aG5B8dfc989fe3ad272Dcf7I1eH7c49bhea6fhiad5b73E2acfghiD
hidden_triple bgHD3f59aiD52Gacf813f85iDg2HbC547faiei4FAB8cgfag983beD7fiC28A453EBAI47HFD81G6Eibc
hidden_triple eafGb4Ci837biA86edhId3eFb1g4B168IegC7EhADCIf2ifcB754h1a8iec2gDFbD58Fga396cg4iaHbe
hidden_triple 46chieaBgA5bc7dF89G8i6ab3DeI4F1HGE328CAbefIG452Gdc9H1FfG8ed1b9C39Eg2hd6abADifcg58
hidden_triple EhAdg2CFICB7IE61849df1hcBE7Ai58cdg26Fcdb9gHaE87bfa54iC4figb8eC12135di6gHGeh3faidB
hidden_triple 8G1ID3B652EIhafC7D4CF5bgAHIgB46ieHCA68eacbD97iAcgh45BFcFgbe1iD8e4hcfigA219b4gh6E3
hidden_triple a7E96dHc2df2a8cEigH9cgb51Fdi485cbFG1fB7hia3dE5cAfd792hGH64EIB1CcEdb1f7hi2AIC78D5F
hidden_triple g9a4bCe8fBd5FIHg13c8f1e79dbi68CD5BGaagc2F9deheBD7HA36ida79C6h2e65IHGB1CDH3BEA4f9g
hidden_triple i6aeG2cdh3Deh69ab77b8a4CiFeA843IF57BFcgBHEdaiB59DA768ChicF2d7e14gb95ahc6eaF7Chb9d
hidden_triple f1gidE8Bc29cghafE45d8f23aGic7Ah5fId28b4aci7f59Efd7bc1HdfI51h2c77hbcfdE91Ac5bigd8f
hidden_triple a5gbf3h4id86Ei12g32iC8gdaefgd56hic1b8aidcbgF5c6bga54ihfBHid7ec19C41EH62Ge7A3bfi8D
hidden_triple 72ficHADe3aD72e698I8ef4a2GcBDHcg651iFeGaidCHba398ebDFgHG2d1cI5F463E89GB1eIabfgH34
hidden_triple EG3d62Ih1ia83geFbdb469haCgeGH52IcAdFa62Ged89cdCiha67ebHBDAC956GFiaeB74ch3eG64h2ai
hidden_triple H16cgdib53BGEihf1dE9DAb687cif28aecd7ac54f72Hi4GHbc91EfG819ecd6bF4Cghbei12EIFDA73H
hidden_triple hcAbdE7ifgif1hcbd5dEbg69h133dhF9A5B712Icegd686G5d2Hic151d83bfgi9fceg4ahbbh7Iafced
hidden_triple 1gf8c52idihEdBAcg62c4g965A86da5h3gbihbifaGdecgec2d9hf15I817D6C24agcfBiheCf29e8ad7
hidden_triple g3dh25iaf926DC1G85aeh6Gib3dfdei8gc2a39gbafd58h1be4cfigD6IaE2hgc27a3fh549ehC79Da6b
hidden_triple BciHfag5Df41ge2ic8eg8ic41bfHa4B93e6ggi6Dae3hbC2e67h4aidf31hg2ie9eB3Df87aa8geBifdc
hidden_triple Ga2f4e9hcfci71hebd84ecbifa7i8a4fbC755Bfi3GHd137dHE1B6i2IHeGDa36Deca86Gibaf7b9c4eh
hidden_triple 53Dg9ab8fFH2EC497AIA7FB8ECD1fecdi7bh7Dch6bae9Bi8agefd3hGF2ac4IEd519hg3fbc2Id5fh17
hidden_triple Fi543hAG2ba4ei78C6g3haf2ED9Cdbfha9eg5g6idC2H1ah9gbeCfd4bg8eiF1C8F32ad7IE9EAC764BH
x_wing ceg9dhB6aIB1ce687ddh6a279ce2fIhc4Ea7E4CG9aF2h1gh5fBCD9GI521c4hFH346GI1EBF1Bdh5GIc
x_wing 37B5fhID18D19cg6BEfEiA24HCGbh5g1ID6C4fgbhcae9a9cD5f7hBiah34begFgC4fI52a85bfhg1C94
x_wing 8da5giCfbIf7C42aEH5bCf1H49gd7HifC5ba6C9abE8g4aE2dHgI3fC86g5abD9Bid83f7aEGaEbi4fH3
x_wing B594ghf13adHfiC2gecg6EaB4H968A32g5idGIE8F4ACBdc2i51g688f7bdi3eaEb3ahfidg91DgC582f
x_wing dciBEh6aG5Ga3Fdih2h6B19Gde3fde87B3ia9bhEACgf4ca7I46hbe7ecF81B4i2ifDC5ag8ah4GBIeCf
x_wing If478bacE7EH6acbI41BcD957Hff95hcG4b141GbEIc683h2aDf57Ihc957afD22Dacf8IE7EGfI248ac
x_wing C9F2hgdEa7DEfiAC2hA823d57Fi4Ah7cBE9Fe794a683bb6che9aD7IC41b867eF5AIgdbH3HBGef3I1d
x_wing 65g9a2dhCdaigch5B6Ch2FE4ai7e9c1Fg8d2BghdieFcA1d6Bh3i7E8BD5ga3FI7F1cdIBEHiCe8B6G14
x_wing hBi17CDf5fCA4e98bG4Gebf81i3GIdc1eF82ah6Gbd3EI25ch9FGDA3d79hbeA6ea26d7ICh9Fhe31bGd
x_wing gab4f9Hc5fd38eBa7ie8igca2df43Afb59H7HIFCDGeaB2G51IHD63Ce8iafg2di6gbh43ea1bd5g3fih
x_wing 87d5c1Fb9E3I6bghd1Ab6dihegcC178FdIe269eC7Bd182dHAe936GGfbihe1cd9eAbd3G8f4HC7A6B95
x_wing eD1f8b793IhbgC41eff3ga9eh4bCbe9Fa47hA7F5D8C2Ih94bG3faeD1IH2FE3Gbf34EGIha758C1I2FD
x_wing 2H53fiagd36Igadebh7D12e8ifCh9G6CadebeC6h4b7aiaBDig5h3FfEH1i32D7dGBEHfC91iACdB76H5
x_wing 21c5gh4IFh45Ic6bG19G6bdaEhCaBi68E34ggEhCbdfAif34g19hbEcHadFg9E25FG8IB13DdI2aE3G68
x_wing 2hADe79F3eGDicf1HBf9C21hDGE3FB5id7aHa4g8F2C5iie8aG3FB4gCiF25H4ahB6cdaEig4a57hiBc6
x_wing 68DIA523GIBEfcghaDG1C42h95fa6Hged3BIeG2a9c4fhcd9Bhfa7eH91e72f4cBeFcdIGhad378fae92
x_wing G8C1bD96efeaH7iCb4iDbe638Gab97fhe1dc3fhdabEi7ea4icG68bhG534fBai4Cfb9aGeha29Ge8D3f
x_wing fd9a5hg3Bace2igfd828g6c4i1e8IcdFa2egd7a5h2c6ieB6Igcdh1c5B7a6h947ahcd9EBFI6dh2E1gc
x_wing f45gib38A8bg1CEfD9C9Ah4f5bgbaIf7345hEhfbADgICg3495hAfbaf8E2GI3D9ECDH1bg6D72Cfi81E
x_wing fG8Ci2aEd39a57d8fb4B56ahgCi9eCGdfBaha472h359fBhfIeadg3hfIAB73D5GC2D65I81EAD8CI6bg
x_wing 26Cgi1h4eg4A5hb9cfEh9cDf1bg1I86GDCEBcgD8B5FIAFEBia37H4Dc5aFI2ghIa7Be8D6ch2F4cGe19
x_wing 2igd58fCaHaC7f9b45def3baig8F41ECGhi29C2H4F5A77heaIb36D1fdbh3gei37h9a5dbfebi67dah3
x_wing 14ic2Hf575gc14f2ihfh29gEAcdg6dH9BC1E83EfAgd29I2Ad5cg8fcEgBf98dAdi8g31ef221fe8di73
x_wing 31hF25dGidi7A3heB6e6BDGi3h1ied78BfACh2a3F4G9efGCI51hdB7D5BAFi3h2CFH9G1edahi54CB67
x_wing Decfbhi1g7hid5a36bF2ag9c8e481e9cb4gfBigaDfeCHCF4Hg5b915G2c6dA8iA36b8igD5I4HEAgfbc
x_wing 7fe4AIChbiDhF32eg13b17EH4f9A83e6DbigFI4bGA8CeBegH9C61D4g6IH51b35Ci12FgDhhAbCD7ie6
x_wing adBiFegC8Che7a2d9Fg693dh5ab23ahei6gd4e7FCa2h9hI6dbga53eg8bi634aF1D5h3Ibg9bCagdhFe
x_wing De6iHG3a2gbI1ceH4fca8fb4i5gF37D5A2H9IHAcGbDFE5D2H6I17CH9e7ac6bdB6dei8gca1G3bDf5iH
x_wing cd9a8b75F6G8Dc5iBA2aeFGihc4diFC582AG53GbadF98HB196GcdE7hBEiadf3iec7df1h2a64H2c5GI
x_wing 5h4agb3fic1fEd9hg2ib7cf8d5aa5h69gb3dgd9bac6hEb6Cd85i1gd7E9cf1BH8ca7bdE9ffi2HEa7d3
y_wing ifh7DAE2c5cAI2F8g4bg485Ci16ahEC62gdiC971H426Efdb59Gach75CF194HB8b6d7Eci1d1ibC8FEG
y_wing 5hGd6c1BIAi3ghBf4e2dfaei3g8i1Bed8gf36g49318e28Ce2gfi1D4e8figBc1g2icae4hfcf1h2dei7
y_wing 8FCiagbd5E9Abd3f8gB4G5hfi313EB7F1di86ADhieCG27HI4C2EA697hfe4a2CA2f3gih5d4CeabhgF9
y_wing Ce429Ha76GbiAF43e8h6aCE7IbdFG3h2aed9ade9G6hCb2ihd3e7FaIab7DCF8E4C65HIbaG58GF124IC
y_wing dbfah7i35c1ib5d86Gh7Efci2dA2FCH91GE4GI8eDf3AB1ED37BFH9fd1ibce7hi87d6ea2C53b7ahdif
y_wing aF729hdCeh42ae37IfC5Igf4b8aicEFB18Gd2AH3D7FE9dg69heaBcF8C4gIe1bei48AB36ggBAe369DH
y_wing Be17hi6d3FidaBch7egchd56Bai349FAB5HG52F9G8D31HA7cDe926ige23daFha6BhigCed4h3eF17iB
y_wing AcEhidF2gBdIgF318e8g6abecD9EA294FhGcG6DC8Ae9bIHCB574AF3Bheai7F4D976ChbEAF5adgbICh
y_wing 83FB49A7EDEBH1GcfiGIA6EC48Ba2E3fhg94fh4Iga5bc97cDb5h1fb47eH6icacfha9DbegE1I73BF48
y_wing 4eb1FCIG8H734B9aefI6AE7HD2C1iGFc2Hdec8dGeab6iebf8idca7f3IB4eG8aGdh3a659B2aeIh7fc4
y_wing fd2g5ah931Cei48gf2ghi3bfa4edbg8iECA6h51DfC27i3ifbA7Dehb6CEG4IhA5gh13Ifb491Df8b5CG
y_wing h2g9ae3fd91fhdc2eg4ceg6bh9a641b9heGCGIB3e4ahfehcA7F429c7IE2aFD8Bf8dcIG15ae4fh7I3B
y_wing fb98Ac5Dg1g4IE6bH3c5hd7bFA9h4f2c7aieeiaF8dcgbgcb5i1d6h4hec6Ig2a9fg1bE8c4bA3gd89eF
y_wing 6b84Agc9E5agcI2HFdd93EH6bag9h1g5cdb6gE6BdI1Hc3dbA6h5g9bFI8cd75aagd9bEFc8H3EFG19D2
y_wing dH36ig1E2EAihCbF4Gb6G5AdC89cbFDH17I5G4Aibeh3f8I53gfbAd65hGD3i2Ai7bAehdFc1c4bF95Gh
y_wing g9e8AdfbCfAHe23igd3d2iFg8e1B7DF39E1H5C9BHA7D6A8F74Eb3i8F1DgB3i5ibC15HdfgdegCi6A8b
y_wing 5BHifC7Da19G2DEF83D638aGeib64egi2CaHHAbe3FDgiCGi4hab56GHFab493e25ACG9H64IC4fehab7
y_wing 5CFhdb17ihG231ief4iDAef7b3hCFIAbHg45G85d3f91b21DigeChfF9G2HCDEA4ECf918BgA28gedfI3
y_wing e7aHbi36D8f4eC1IGbib34fGHAe31Bi5fDHG4IF7H2EC1gheA4CB96begfi81dCfdh3ae7b9a39BgDF5H
y_wing iaB53f8gDdHfbi731EEg31dHBi625dcH17f9gfAdbiEcH3i86gEA428dEia36BGa278fdIECFC9G52DHA
y_wing 863DebAG9BI4ga8FC5e1gFCI82DA8f9gC4EbDe9bfa3HggC2eh4I1ff41hbgE9C9gH3De2FA3BeaIf748
y_wing icf2hGDAebe1i3478F74h1eFiC2chb4f9eG1f97eAH32D4Ae7b3hfi8bdci1f57A6987E2DCeGcfd2AiH
y_wing 7aH46I3Ebbi43EH6Ga5FCga29DH1cBfid5H7iEG8b1dcF8d6Ecgba9dh52gfai3cb9ah57fDfg1i43hb5
y_wing b63IeD1HGI816CGED274ehbaF3IhcGe16iBddA62I87EceBi74chFAf7bchiD151EHDG239Fci4afe27H
y_wing c8d7IAEFB925fhcdgaG6AE4B3I8d76cbhiaebih1f5gcdeAciGd82f1D2H3Gf5ihciBEF147FEGDA9B8C
y_wing B3g8FI5DaDhiEB16g35fa7CDhb98GC91F4E2FdbcEHiag9a5d72ch61EfbH3gi43i81DGbfEGb4fI5A3H
y_wing 8egbC6ia49fd85abCGa3bi7d6heC2E1iGh467I8dFc5B164AEh2C7iBg9c4ea6heafg28Di34hC6Aige2
y_wing idc1e287Fh6Ai7cEdBg2ehd61c9dG6ei8bA35ibc1GdF81cH2Fd7IE6H47cEi2AbAgF8ic5DC594B1FHG
y_wing c58b7f4ia7aicH426e46beiacH7edfi32ga8big1f8ecD8ca74eibf9HdfecA72A758BifD3fb3d1G85i
y_wing daEBc7hifi8246aceG67ciH5Da256ac7i2HDHc7a2D9febd9H5FG311EH7IBF43cbFE4817IGID6aceBh
swordfish b3HDieg61efi1g38Db4A7FbHei37Dfb8i1CeiH53A74bFCb1e4fig88EBGCD6A9AI48F2Ceg67CieAB8D
swordfish B4hIE1gC6g9af3bhEdceF7D81IBH25cGIdFaa6I4H5B7cDgcaBf98EIc28F4EAgeagb9cF4H6HD5Agc2I
swordfish 8IGFad3B546C52Ig8aaBeC7H9FDgcH95bda6e1Fdhgb3i2dia36hegce4h9aFgbi7ab63e486h2gdeaI3
swordfish 4G5b693h1h6C5gaIDba29dh3Efgf82gaed9c3DGhIfab5e9Acdb87fBAf9Cd75hIEhab7f3d7C465h2a9
swordfish cae48i6gb8gbac6i5DD6i5bg1hc2hAgfD53i9e4C1h7B6g36biehD1ab8ig3D6ef4c8eabi7ei7f42cah
swordfish fgCieda2hh2D36aigea59B78D3fB9geHF3Da4H5ACB7F9Ca6gdie8Bg6a89C25DEDBF17H9CI3HdBefag
swordfish C6e871dbi8dABi37e672id6eHCAb1H9dFe7C6C7aeH9d2i5dCb7F1HaGbe8iC645H36adbi7diF732a8e
swordfish h6c2iAeG4AibEGDh3F7eD6h31ibi4682EG1c2ch7A6id5E1GC4962Hcb19f8de7f7iDeBchA4heAc7b6i
swordfish bFAEd3IHg5C869gBad49gbH15F3C4IgfHaE21b6d5I3g88geacbd9f6e38adg29Iabc768d5gHd9befca
swordfish giHcf2Ad5de3g1i82f1fb8d5Gci81i6Gd2ECc7debAF9Heb6ic8D17icA4H7EF2B85A9F3GD6DG2ECIHA
swordfish a3hG96d2e2eia4C6h7gdf2e8CaiI73fa58DBea4HCB7iffH24GI53adig3f1Beh8f1e2dIg3C2e98ga6d
swordfish EAdiGC2hfB3fA84iE78ige2f13dCde8aif727h1fdb5i362iCe7dAhD52G9hCf11fh43eg2iIg3bfahde
swordfish 7IFabDehch3296eg4a5a4c7hb9Fd236HGa59FhabeIdcg97eDc162hc6he1b9g4a5Ig4386bbdghIFca5
swordfish c5bfI1DHG49fhb7c5aHa745cb9f6b8EaI7cD54cbGhA69ag9cfD8b5I8EA426GCb6a7CEI48gcD9hfE1B
swordfish 9BGd56h1cd5h3aI7B6CaFhBGedI7dE29C16hfIBEhadCGh31f74BI5ehCIdBfGa2G9af5c8da6d73hIe2
swordfish DfC8gIbAEE7IbA4f3H18befcDg96IHA3eg42G3E9D2A8F21Df8gIe39Dfgehc21c5A4Bfh9GhbgcI1efD
swordfish i23A7d56h1GebhfdiCh46eC9b7AciA4feh2gBF78A39DEe8dib7ACFg5h3ib61ddcifeAgh2f12g4h35i
swordfish H1BicD5gf6CIg8e24a5D7aB6ch9DhAei26cg7bFhacie4ie34Fghab1iD2eH7f3c75f4iAb8bf8cgaD9e
swordfish C6HDi5ab7EG92a6c841DBhgcEfiGi4FE1bcH25c9H7f41fHA3DB7iEicEgfhDA241f5B98Gc8BG1cDi5f
swordfish A76hcdbi5DI85G21FCEBC9FAGH4f3E2hid71iHAcdGEbf24Gfa5i3H8aIGe3fdbCe24i68aG7fDabh35i
swordfish 7Faibdch5i5cah7FdBd28E63gAihG5C9AdB6A3F2d8e9g2idF7e1chEhi41F27ccAB7eih6d6dGhcbie1
swordfish a5cdfhb9g6b4cg9EAh8IgE2a3dfGF2IA5HC4C452H716I9AH6cd7BEbc9h5fdg1Egf1db9h3d8agIcf5b
swordfish 6hE3Bi1Dgi73Ahd2EfBAdfg5i837Cid1be6hd58i6g31bA2Fe3hgi454G2ifhcAhf1gEc42ici2hd1fg5
swordfish 3BeF79da86dgHa23e9a8I4CefBgh1fge3id2g3dibhe6a5Ib1fdg8CdeaCh7B9f2F35Iahg49Gh24faC5
swordfish 7FD5acHbic95b6H7Da8b1iDG6ec4H975aBcfF1cD9bE8GEGbc869a4ic7abe4f8bD8f3i17eAEFHG4CI2
swordfish adFG8Ie2C9eBa3f87DH7CBeDFa9EB8IG13D6cid5F2ahg6a73DH2iE2cIdaeg6hd85f2gic1g6ah9cdeB
swordfish h5iCB7fAdd7BI16h3E3f1DEHBiG21D5H9C7Fi8fGDCA5Be3g2F1I48gDhAiB5f3a2e63dg8ifiC8ged2a
swordfish IDhBAc5fgG2E98f41cac6745bh9hIc62G14eFeB4c1GIHD71e98cbf3aG8649ebe69a72H3DBH4ceIFga
swordfish aH5Bc64ig9gf58DacBc2D9g1FE88Ec49gBa6gi2aFc5hd6dah25ig34ag6e8c2iEciG42hf1Bf83aI7de
swordfish hg1DI5c6bcbe1h6dg9fdi23g1ehdeg3bh91Fb93F5A84gA86Ig4ebcgc2E49fhA5fh7A3bidi1d8FB7ce
