pointing cgde9a82faBI6d8c7efhegc29daB3H16E49G94FcBgE18G51D89B6Cda32eFGhIe9G8a4FcBh62I7caed
pointing 4GhBaiceFe217c6hdi63i8deagBh17D2ci6eBf3i5A4hgi4ef8G21cAhfei2g34ceB1g469hgiDcfHeB1
pointing 5Hadib63G69b7cehdaCd7a8feibDFe9bca78Ba38674ei97Hed1cbfGedf1i2hcHCFBg4i15A29cehgf4
pointing 4FBe8IA3gAC9gBdfe8H5GCf12Id7IAf32dHeeB6Hdg9AccHD91egf2BA34iHe7f6DEAgc8BiI7HB5fcd1
pointing degbi86ach6b31gi5dca9e4Fg826gcabE8dii8a6c4b7ebd5gHiac619hd5B3Fge2Fh73d9agc49FAeBh
pointing EDA8Gc96bGhcbif4A5ibf514cG8Di2feah37f5h4C7a2i31GiHb5df8CD769bEa2F9adeGHcA75cb8fid
pointing 43IAeg6Bh7H2FI4A5Ca6eCh2gD9eD8g1Ib36baceDFhIg69gB3h4Ae8ea4gcI6Bc7F9Ba5H4IB4hFeC71
pointing bcd81gf959gaCEfbhdh6e24IcgaeafDH3G294H9GFB1E372C5IAhdfciga24e6hfebiCHda714hf75icb
pointing b3f8aeI7dai8fd7Cb5gd5Ib316HEfag984cb3biaedgH6Hg423feAIi135fb8dg6Eg4HA2icD8bCg9F5A
pointing 6Dah2e7cii5bcg64ah3ghia4E26bi4Fhacg5e1c2i7h6D8FgDec1ib12e7fhiD3Dh91cbf5ggc6e4ibh1
pointing fe3bhgia4g2a9d5hcf8idc1fbgE4H6AE2g9cIC57F84BAa7b4CI5F8eagh9cfd2bdh6g1c5i3fiebd1hg
pointing bc64A7iHEgD5IFH2c1i1HB3E4gFhgc5bA6Di5ib6g4ca8af4Ch9gEbch9G5Ba6D4E7AIF8bcfba8D35ig
pointing 4Fi78e3bA18eibCdgFcbg4A6i5He3867ib14FADbcHeig97be4168cg4F8I2AcehicAeDg62be1c67hd9
pointing 693hgB1eDbGhe1dfcIa4e9f3gbh7CD2e89fA5ABdifch7IH67c1ed2hfi3d7B1edeaf2ihgCCB7AHE496
pointing 1fBghC5die84a923gf3gIe6dh2aI2gdAh6CedA36g52ihfe8CBId1gb9eh3agf4hC694g15Bgd1bEfIh3
pointing ig6A5h2D35cA2iD7FHh2DgcFA9EghE3fi41bAi3e4b8Gff42hA7ECiB1IDHCF5Gce8fg1IB44f7i2e3HA
pointing a2C6iDgh5eFiaHg324dHg2e3a6i7AE84bi3FbCdiFahegf9hG35bd1i5f3g8dab841ebiFgC3GBDa6e9H
pointing FD25ghi3aCGAi4f8bEHE9ba3dg616Gci5bdhd83gfb15iiBE1hdg637CH4EI6abEA6h2gCidB9Dfc15hg
pointing 8gB5f4caI5cIgh12fdDF1i2cE7892chAFdE7ahgc4eiBF6deBgih3129dA5g6Hcca86iBgd5gEF4c8ai2
pointing gbdEHic6a3hf41g5ib51ic26d7hidcf58Ba7af5igB8cd2gh14ciEfd9a86EG23hc7b91fd5f5bgcDahi
pointing b6h4eiGc1cdi7aFh2eeaGc8b46id5cai7fh29G1FBh5d38bf5cda9GG94b6acehf3bhG5iaD1hEiD3b7F
pointing 2aDF7e3ihif5D382Gag3hBi164ef4g3aieh2hiageBdcf5Bchf4g1ia825DGi6ccg912F8edde6I8CaB7
pointing g6i1EdBcH3BHIg6ad5A45B8cfigi8fEd13gB4cg6i2HE1EA28cgi6dHGdC1I52f2Ec4FHga9fiaGB5d8c
pointing 6h7b3daiE2ci5afhdG45aihgf32cb86eID71gde3b1ihF91Fgd82EC86dagEC29eibdf3Ga8agcH9b5f4
pointing ICGBfdHE1FH2ag59D3514CI8Fgb2I64eaC8gaDCghfbieh7Eib34a6DBH6ag5397E98CB1FD3FAedigbH
pointing 1c7d9h65282Iaef4cGfdEGc2ha9951f7dcbhcHfi2aeGddgBe8c1962fd3agihegi3hdeb61518b6i7d3
pointing hDicgea2f25FAhi37Dacg4B6EH9i8aBF3D57cge8A4fib62D5igH1C4Ih7c1bfeg13Febi48e6biDhgca
pointing G4afhiCbe3I2A5DF8Ghfebc7Da92ec4G6A98i7h5A3B4F41F9B8EG31bG8feIcDf8ic4a7e2ecDGibH6a
pointing C1i4G2ef8E7HIC6AD2bdfHE1i37g6b5hc4iadiabfgheche3ai4b7f92g6dHcae6Hd3aEg2i1Ce7B9f8d
pointing IGD385B6136h1DBegieb1figc4hbh94acf5g7cfb5iha4a4egf89cbD1Cibf7HEHIGEC1D2665B874aic
claiming ABF78edi3Ce4Bi1Fg8h9gCD6e1BID51BHC6G7F1ieC8B4b3hDF71eie1b8GDi3F4gC6Ai2he6hie32gdA
claiming hgCdIfb5a2idh51g3ffE17b39dhE6HA79CB4d1gchbf9e3bi64ea8gAd69c85gbg3b51dHf9I8EbfgdAc
claiming 4ha7c2ief5bci1fh47I7fhe4cb1aeg6icb8d29HADGF35c6deb8agi8ab4feg9c74Ic8aef2Fce2g9Da8
claiming decF79h1bibaHE4gc6gF83BAd5Ih9g2a65d3f4eICHA2G3a25d7F9he3dGF29hA1hf4Icbgeb7i18ecfd
claiming Cb78a9Ef4adibef3g85Hfdg3Iabf3a5HGB49Gi8cbd1ef25dif1G8cHGe6CbDI14F3aieHbg9ab7D86ce
claiming g9ehA4C2f83bgEfi14afdb3ihg52eaCD7fihcgi685adBfdh9BAge39hgD6BECA41FEICB87e2c1GHD6I
claiming 3A9E46H7BFDgcHBeAIe82gi1cD69bHaf7d53g5dicHb6A13f2edgI84fc8gi12ebiedacFhgh7A62e9c4
claiming 81fgBCdieIEd86AgC23g2dE9h1fGbAC456hie3hI1fb4gfD927hAeCD9e6Hb3g11fgE34ibhbhCAIge64
claiming dA7ibcEHf86Eg1dIC22iCf58A7d58Db9aC67GB6cHe4AI13Id7fB58i5A86bGd36dBe3gH91CgHadi6bE
claiming b15f9GcdH9f7cD8abe3HD1E2FGIe9b76dHa38caiBedf74GfH31E9babc5G6IH4fDI2HC7e1GeHd1i23f
claiming e639gD2ha2hi1efc7D4agc8Bi6eieDHc76aBa72f4i85cHc62aeDiGC4eg9HAB6g2hDf1ec9fi1eB374h
claiming ia2GfedCh6G38249aee4haicf72C2D5G9hfa7Ief1hBd3ahf3d2e9G85IdcaG2fDF12573H9BCGihf1ed
claiming CH4a7bie6152ifhd3GG9Fdec2hA9bHfd5a734aC8b7fi556G3aIhb4Bd9gcae6HF3Ebhd7198gAe9f3dB
claiming b1gF3hi4eeiFdb7hcA384iae2FGi38gfbe1d6DB591GH3g5ahdc62idb5chi176aGc2efDihh6ia7dc5B
claiming f1hge94Bcedi2c81g6Bcga4fh959bc6ga5hD7fdHIEcA2Ah5Db3gf947fc8biEa8E29a4fcgci15fgb4h
claiming icBDGhaef475I16cBhh6A25cDG951h3BIf47gifh4Ebac24cgf1h951hgf94e3bFBD53G981ceiAhBgfD
claiming 9B3d785f15679cAhdbH4ABfecIGbiea8d7cfda63e79bhgc8f2idaeagbhdcf5IfhdeI21733e971f2h4
claiming HE39g4FaBA7IC2F58DD6Beahg9ciaHbeg4c65bD6c1ig87c6dhibeaF8Agdec2iB45A9CH6GciG8F21DE
claiming 7FIbdha3EDC1G5FBI8H25a396dGedCfhb7ai6I8d1G3e2ba7eichfdCG486E92A1HFI2D5GCI5BcGadh6
claiming a87ibdCF5ibeca6HD7F4C5hg29Abf87cEIa47cda9hEb65aifd27hCD72hE1F3i3ea2fiDGh8ifdgc15B
claiming 8icE7F1dBEag2IDch6FdbAC8g594bfGh95a3C8a6D5b9g9g53aBhf423i4EAfgh7EhiF3dbaAf4h2Gic5
claiming edHai7fc2Cb96HdEG1fa7ceb48iGI1D2FC5H463Hae297B8EG3I1fdA54iGc8bf9Cfbd87aE8Gb5faidc
claiming 6a8gic4B5CEGa2dHfI2iDhf5Ca714Fchi5GBEHB671IDCIG3deBF818Ci2afGe4DFae3gBiH7B5idh1C6
claiming gefH1429cbDcGfIheaI18b3ef7D4b9e81CFGH6a9g3e4Becg64b9a8f7bA9H43EAHDCefgBIC9542gahf
claiming dfah3GBi5G3eib64a8hi2AdeF7C5BFCG1H49I47fhB35A18C5IDGB6f1dbeC9hG2e97fhA3D3Ghd1iEfB
claiming F3a7DIe28bdIH5cga68egf1bcd9gac59fbh4E6bDGHI3a4Ihc21feG1gfB8edI39bdA3ghfe38eIF4a7b
claiming c7fDiBe8aH4i1e62cG52a87Ci46ace9h4fg2fhg5b1ciD4ib3f7aeh75HB19D63BF47C5h1ii1cFDHG2E
claiming Ab86gD359EFC9abD8g9g4chea6b3Dgeb8f9aFIa7D3HBeB8e1figC4G5Fhia2d3H3Bde7IaF419bc65GH
claiming 1I7hf4Becd5fIc2a87cBHa7E9dff3e2igha4981DEF3722gdch1f9eEa9g2cdFh86c5dig2agdB6aH5c9
claiming 4B785IFACaCebd67Hii86aG32EdgeHfI2C41f91dCe87b34b7AHIFeef43bg19hhA39fdEBgbgie814C6
naked_pair 5fcai7d8bahibfde3g7Dbc8eaI682F5GAI43Dg59C62aH39adb8g652adh5cfg9f5hgdicBai3g6abhE4
naked_pair EIB8DF71CC4ABgifh57FH5C1D2IFGiA2he34H2eC6da9g13di5gbfhI5c4a2hg62HgFiEc4aD16gh3iEb
naked_pair 8FCiagbd5E9Abd3f8gB4G5hfi313EB7F1di86ADhiECG27HI4C2EA697hfE4a2CA2f3gih5d4CEabhgF9
naked_pair af8iec7b4ibd6Hga5cecgd21if8HICAF24G521EHgdC967D63ieHab6ha23iEdgd5Bga8fci3g9edF2ha
naked_pair G32hD6e918IFe1b4cg45Ai7cbhfbgecF4h1IfD9g8a3bec1h2IefgDeFga3hi42ah4F2ige392C4Eg16h
naked_pair 5afh9CD7b4b7faEihchic274afeah5Gf9BC43f4aEB8i72Gi3DH6eafcb581gDiiEhDBG3a6g4aI3Feb8
naked_pair ci256g1d8aFdi3857BeghabdiFc9h5gabdc6d16chi72e2cgdef8i1hBifgecAdf4189cBeg7e3B416Hi
naked_pair 7d38a2Fe9feaI7dbchh92ec6adG265GdHcIaa8G3I5d6bdCiBFa875egh6bc91diafd8gebc3bd1e97h6
naked_pair gfh9dCAb5aic752f48bdEf8Ag3iEh7d1I2f3d3bhfGE9a9a6C2E4hgc5db7Hiaf82a596cgd6GIaC4HEb
naked_pair 5CB1fH7Ida8d3iG2EfFGid5BA83ieC2da8F72dHF7ieC17a6eh3dBI42ai3eFGHhi5Ga6c4BcF7hB4iA5
naked_pair EG3DIhf1b62H15G4ci4IAbC67hea5ghb39dfhfbg4IaeccD96aeh2ggc49hbef1IA5C64B78b8fega3id
naked_pair i6b4acge88cge6biaD5a4g98F3BgE6iHD1B348cbgaE962i1cEF4HGa4H63i2G5FgiH2eCD13beaD7H6I
naked_pair gh96Dae3B61Bc7ehID4e3hB96aG8Iga62deCC2egIda8FAFd53HBg9eg62Hc9d1IcHd1Fg25B4AIE73FH
naked_pair 6iahb5cDgg8ca9Dbe65b4fgcaihB3F41Geh9D17ehI62C9EHB36D7AhDicfb7a51feg4hi3bcgb9eahf4
naked_pair 2fi7A5d8cgdAHB3e6938eD6Ig1be246c7HiA1gfBiHcD5Hic1e462gD5bC8ai7663H9GbaEdi1g5D6bc8
naked_pair A4Fbcg9HeBhe1DI36ggC9e6hA4281C42F5GIFIdGeAhBCeB7h93d1635hF7d2IAd62iA5GChig1chbF5d
naked_pair b1dhi3f7e5Fhbd7aiccG9aef8bdh4fG1EBC9A356B974H9BGC8De6adE2igH3affIa5cBdH7g8c4fai5B
naked_pair 2IC6HgedAD8g1Ce9B61efID2g3871h26CdIEfd9e7A2hCCBeh94f1797a3BFhe45f2DA8c7IhcdGE9af2
naked_pair b3i1ghed6ef4bc97ha7hafdei2c1eCI6bD78fIG4H3bae84be1gfc9C7fhIdae2Da53bf8Ig9bhge1c6d
naked_pair 7DAecbh6iBE8GFI34A9CF4h15bGEiGaD32h6ChB6i7aed1F48begiCDA52g6ic8H73ied6abF2Icahdg5
naked_pair a9cBh67edfgB5D3I815hd9aGcB6de1Fi2hgc32hAGEd69ifG4cH2Ae8DFGE9AC223I8F1edgga53BDF9H
naked_pair 83ai5bg4fBg94f8acE5Dfacg89bCa2e74ifh6egCHiba4DIh21F3EgI23gDeFH1Ghe6I14bcA6DH2CE79
naked_pair 7hID6Ab3eFd135B9ghe3bHG9FdA4FGBiE18cb9c7a8D5Fa58FcDgi2ibd1HCe6gcA6E478biH7eI2FcA4
naked_pair Hc2deai671dghfi3e25fi72c8dACg69A4eB8D8ebcfg1i2IA5H76CDIB8F45AG37e3aIbdh661dcGh2ie
naked_pair FE48abiGC139F47Hbe7HBie3a6DDigab8EC65f3dgi2H18ba3feDIGB1H7CdFe9CDE29F718IgfeH13db
naked_pair bgcfIEahdh9e43176bf4Ah273I5dfg182ECie3iGFDh2aahb953Fdg9E821FD7CG16349b5hcBdEGHIAF
naked_pair a6ighdc2eD8BcE91f73g5f2a4hIhb6547icaicgAFBedheda9386gbba4h9f7E36I32GEH1Dg5hdacB9F
naked_pair b89GAdefc6c592h7daa7D65cbh95Ia2GFhc4cDGH9Eabf8BFCD1IE74eca87f9bGf2e394a8IaHDFB37e
naked_pair hiG2D3faef43aE9Gh22aeh6Gc9dc7bIh6edai514G283fdhf5cAb7iA3hF9Edb77fi3BD15hebd7A8ifc
naked_pair abcfe49HG8IfG1c52DeDGHibC613EHaB76dI9gadcfbE8bf45hiag348IbfagCEG12C4EHI6FC59ghdaB
hidden_pair GFECH4A298dc1bIFegIb17e6ch43h9FDA5gbD1b537I6hEG6BIH4C12id8f57acFcgDa2hi515h9gCBdf
hidden_pair DA96723EH8bcIdEF1gF5gachdibid63bagh5bch4e7Afi1gehf92dcgibeaFH3dc8agidEb6EF42839GA
hidden_pair ADGB6h39e58ICA72dfFCBIe4hgaBi48geaf3g5F1C2i8d3aHfD95BgifE4hAgCBhg35Bfd19d21g9Cfeh
hidden_pair e7ic4bAH61b8GefIDCf438iA2GEd9gf25cAH2ca9h4fE7hfe17cd9Bie4bf783AgabDch5F93hfe1iG2D
hidden_pair 4Gc8EIb16a5bF37hdih9f4ABc5gead79H6CB2FGCDAEI8CH9B65aGdg2aEh4i6cfde92Cg8a93hAg6db5
hidden_pair hfb7EI3DA17C24F9HEIedAC8FGB2ahDg3e6I4cg9f5Ba8f9e8aBDc7cda5bGhIFeh6C91g24gb9Fh4aeC
hidden_pair cG154i2h6eBfcghi14dih2fAe3G83gi5FAdB6EB1h4Cg9iAdg2ch65A6Ehi7dBC78idCBFEA2d3F157iH
hidden_pair C2edfh17id8Fi17BCeA9G2eCFHd6D37HiEa2eAhcbfDiG9GBad58f3hFIeg4C2abCd69aG5hg51hcbI4F
hidden_pair hFdgca2e9Bei4h6c1G3agi5bhdfDG35BHIF1a85Fig42C6iBca47heidah6ceg2e2h1g9fcd7c6bdeaih
hidden_pair 7eCD6I8ba8bFGe1DCIa493bhefGD87ACFieb6C25947A8eiAbhG34FiFdha327ebGh6deai3Ca5i7bfh4
hidden_pair 6e8gCDbai1gdb69ceh32ihA5dFgic7f51hb4E4fi8Ba7c2ha47C6ieDae3BGI86hiB54fGC1GfcAIh5D2
hidden_pair bfa57cihdhe4Bfi7ca93GD81FE217fHc4Bied8iG5ba6ccbe9Afd786ah34Ge29ed2fIH3aggIca25hdf
hidden_pair agdhfIce2Fh95Bc1dg32e7dafhi46B3IGH1Eica685gbdH5Gda2I36eafic4b78bd8aG65ic7icbehdfa
hidden_pair 7CHd5b6192e1ICFdH7fIdA87Cbec8bg9eafd4f5cbA9g8aGIH6db5cedc61HGIb9bfegc8d1817b4Iec6
hidden_pair CehF9D2a7aI2E376Dh4fgBH1ECIe3fi48gbah2igAEC6dgad32Fh9Ebde8FIag3fg145C9hb9h3A7Bdef
hidden_pair e36Ga82id78Bci41feiaDBfe78cHFGD59CA2C4AHBFE7I2EI17CfdHa28edgIcffG39HBd51di56ca82g
hidden_pair 2a6C5i7DHiE8gDbC6a3g46a8EBi5hc4gfai2fibe8adcG1dgbi3fh5gfi1B48e3D2eHCg9AFHC1i6e2g4
hidden_pair 43i6E8gab7EHb3Ai4fbA6idGc5hH74Ef32IaEIC7a2fhdFB18ID53Gi6bdhE1gcA8Ec7FdB9cDg1b9h65
hidden_pair 2hgE6C9aDca487ibFEe6iDAbg3hF7B9CD8E1aie2H6cDg8D3GE1F9BD5hfIga2cgcfa254hIIB1C4hEg6
hidden_pair E7ihfdab36d25ca8GI8ac2i7fd59c6db8EaGD5aigcb8FGBH1EF3I43HD6A9GE2BI7ch54F11FEgdbI3H
hidden_pair I872fcADEba4i8e6C763EG4AhbI5fcaghbi4ai2ecd7hF4ghfbice1Gbic5fD188E6d1b9GccDaHi756b
hidden_pair GA69BCE84d25AGhic639hEd6GabaFcd578bie7ih3bF4ahd261icgeBHA7IED639cgbFd15h65dch12ig
hidden_pair 5fhadbGICbI436gE8A1Cgieh624ghiba4C56fa5g3i2DH34b5HfIAG873dieAF2i2fH714CEDEAFBCHG9
hidden_pair 49g6C5bAh1HCB97D6Efeb8DAcigbceAh4ig69f8geB1c47ad9fCehbcgaeB6hDih2f41Ige3edi3g8f21
hidden_pair 75aCf49bh3hiEb7fad4BF18IcgEhi461cgeb5g2dIh1c6facg528diaceH46bI7bdh9GAef3if72CEd81
hidden_pair BIH1D7eFcde7f39H2AACfehb4G9gd2C6h19ef1ibedg3he83g9A6Db8B4IAFcEgi6e87C2ADCGA4B5IHF
hidden_pair fHe7bc4iaag3D698beib4ea8c7f5DF37B18IH3I1E6G4BB17H94FE3g9a6de2cHcf298g5adde8bc1ifg
hidden_pair eBCdFgai89dA2e83gFgh61Ci2deAI87beD6C37EF9DH21D6BCH19egBa4Hg65cIhe79d3Fa26cIeabghd
hidden_pair Ibeg61dCh73AE4H2FIF4hicbAg54hbfgc9eA1IC825FD7eg6dAihb38fIbEgC1dCe4A8fg92bAg39dehf
hidden_pair 4chebfa7I9a6d3GBhEG2eia8dC62eDag9hfch9c2f4e1gafg3heIB45hb7dcf9Afgih5a3d2c4afibGE8
naked_triple 59GBH14CFd6cGeIa2hah24cFGief2dA73e8iig15b86dcc5h96db7agciFd58abb1fHiGc5dhd53abi67
naked_triple ha6e342iGe7i28adC6bCd6Gi5aha4GC6bih5fi5HDG1bC3hba9ef7dib3DE8Gfa4faG23h5iGE891F3DB
naked_triple eh37a6iBddGa9hbC5f92f43e7h1C4beGa69h1feCIhbD7h97FbDA3e7E8B69D13b3dae7hfifai8d35Gb
naked_triple 5i6h1g24ca37dbefh9hBDc6iagECGH9db5166aieGcDB8452AH6cigGhaf3diEB2fEgIa83Di43b5h7f1
naked_triple 1edH7fBI3iCgd2af5hf82eIC1gde9a64Bh3gbgh3e9dfaC4fa87e2Igf3baH94ed1ig6eChb8bei3dga6
naked_triple 5c8bi67a4abgEdhcfif49a3gh5b9g4ca2E8fH617E942CB5c8fd9g1c8ei2a64ggafDhcbie4i26gE1c8
naked_triple bHeFI41cgFA3HB7E94I4gA5CHb6e3Hd69Gab1GfeHBcd9DbI37Af8e7eDI1hb6c89b7Cf4eaCf12DeIgh
naked_triple fhe13Igdb2gCHE4fa91IdGB6e8C7C2F81ie49EADGCbf84fh29E3G1H1i5FBdC73df9AGHb5ebgC48aif
naked_triple g2a4iCFe88CiebF7a4e6d78A3BidAgbc5hi6bef9g8dcA3Ih1fdbgeFd2c19e8g9H3FegAd21geHd2i6c
naked_triple h9ebD3FgA6g15hIBCDb43fag8e9icb7fadhEG589C412FdafhE2ciG3b4aIE76HahiCg65D2efg4bhI1C
naked_triple e8f2GdiAc7c9fead2hBD138IEG6fI8ec7B4ad7bi1fh3ea5c8db7Fi9AGD653HBH2Daic6E7cfeGB8A9D
naked_triple b7c41Fh5i4ahE7Ib63i5F8CBgad8daIBG6cegFe3H4aibcb9AFEdH7ahgBE3I4F59BF4Hcg1F3DG91E2H
naked_triple h4abI6e3ggC6e18I4b92eCDGhf1dAIFC2g85eFc7H1bId28g4EIfac3GhAFed29a9B87d3eff5d9BCa7h
naked_triple eg2caH4fic6a7ideB8Id8fB5A3g1HEB7FC9DG298D361ED3FI5AGH2H5G1ci2df6adeH2i7cBi3dfG8ea
naked_triple Ih47fAEbC5bgi4chf1C6Abh5di7BA3he9F74G5IdbfA3H84F1cg9EB1ce6gdb8I6ibc1hgd5Dghei23AF
naked_triple 96hE4gc1bdce1hb6i71g2fcih5d3Ad9G6bhEhegD2AicFBiF3E8dg1E2Ahfc7d96d3Gi5Abhg8iB1dE63
naked_triple 3Gde2FA9hAebhGI3fd8f9ca457bFIebc74ha2da658Gc9Gc89DabefE164Ic8b7Ib7aHEfdcD8cG6bIa5
naked_triple iGH4FCabe5a6BG8c4iD3B1IE7F88eCi2A4Gf72ifHDe31FD1e3Ghi22h7Ce9f1dC6D8AB9E7aieGd6bhc
naked_triple ihb1F3dg5adgEHbc6iE3FD9g1HbFI135DGB84ghB1IEC63beF789ADba9H3EF4gg6dIbAHec8ec7d6bia
naked_triple GF1hdiB3E8b45c7AFI5cI1fb78DbHEgiaC46aD7fEc9bH39fbhdEaGD18cg5FI2fEC9b84G1I7bdaf8EC
naked_triple 9D6AB7chE3G2fHeA94EHAC4I2FG2IhGE36dAg6di1bh5CAE38fdiG2hc5b7fdaI41ieCh7B6fbg4ia5c8
naked_triple 4ba9H7ef35IHF13gd2FCG2EDI1Ha7fdIBhc53h9Efa2g42edgChf9ah4bag9cef9ae32fdh77fc8D5ab9
naked_triple c295dHa6GgFDbca85IaHEgifdc28G1d6bEI3EI23A76HD4CFI8E2G16DGaeicbhb53hgdiafi1Hfb374e
naked_triple bae8fGd39cfiAdEGb87H43B9AEF4bc7I6h1eegh4a2fIca9f5c8bd7icg2H45F18DAFECIGB65BIG1CHD
naked_triple 2cfaIhd57ihgeB41fCe1d3fg9hB4icfg582aaeB9H3fgdg682DaCi5Fd9ga2e3HCg18efBdi82edCIgA6
naked_triple c6iEdg12hgdh1F25i3bea9hcd6g4cbH76IA5ha62E93gd9ge43AFh2a8cGi5bdF6b43a8gEiE97FbDh3a
naked_triple c1e4gIBf8f8bcA547igidb68Ae3ie1gh6CBd2Fce9DHA7hdg1cB5if1CH92GFDED768EAI3B5biFD3G8A
naked_triple 2f8dEI31G9gd8caBFE1c5f72HID8ac59gFdBgb6a4c5HIdeIb68Ag3FHg92e4c1cdBga6Ie8e91cHd7B6
naked_triple 81g5idCF25i3b6HG1D6bdgc1HE9G5i81fdBCcdfibeaGHahbc47f9E2gh6ecId1d6ea8i2c79cadg2E86
naked_triple f2ce9Hg1dh49ga3befaegbf4Ihc2GDa8eF39C91DGF82E56HI3BAD7dhb6eicgagCf8da59bi1eC2gd6h
hidden_triple e6ci2a47Hig4hefBa3haB4cg5iF7IHB6D351aDe3H9FBG236a7eHD9FH9GD2ACE4eafic7HBc27e1hI6D
hidden_triple D5Gb1ih6CChFeDg9b1Ab9F3h47eEF3D92ahg2IA8G6EC4GDH15C6ibi12g8D3ef8G4CFebaif3Ei2ag4h
hidden_triple 638GD9E1Bd9g12eCfhebach6digg8i61DBe3af28537di3edI72A8fbaf4chigeigce61h2dh4e2ig631
hidden_triple AGF8cbEd94BI5G63HACE8d1ib678cd2fgi1egieaHcdbfb6aie4gc851CG2H6IDFD73I1HE29HBfd5AGC
hidden_triple bgHD3f59aiD52Gacf813f85iDg2HbC547faiei4FAB8cgfag983beD7fiC28A453EBAI47HFD81G6Eibc
hidden_triple eafGb4Ci837biA86edhId3eFb1g4B168IegC7EhADCIf2ifcB754h1a8iec2gDFbD58Fga396cg4iaHbe
hidden_triple EhAdg2CFICB7IE61849df1hcBE7Ai58cdg26Fcdb9gHaE87bfa54iC4figb8eC12135di6gHGeh3faidB
hidden_triple g9a4bCe8fBd5FIHg13c8f1e79dbi68CD5BGaagc2F9deheBD7HA36ida79C6h2e65IHGB1CDH3BEA4f9g
hidden_triple 53Dg9ab8fFH2EC497AIA7FB8ECD1fecdi7bh7Dch6bae9Bi8agefd3hGF2ac4IEd519hg3fbc2Id5fh17
hidden_triple E73BFA9H41f94ehg3bhD2gC9eaffcehi4bga7h43a26i5bia6gecDhDAG9BF8ECC2heD71F99e6AhC42G
hidden_triple f5G1h4c2IDB893E1FGaicgbfh45b8e4a3G9fcfdeigbAHi7a8f2d5C71IfDHeCbeC6b719HDH4b3e9f7A
hidden_triple iF1gECD2hgE4h2i6a3CBHaf4iEgBD79C1H6EE8Cfdbg9aF1I5H72CDdGf3ieahb8C2d1f5gia9ebgh3df
hidden_triple g2ae8C9f4e9Hdgf3BAfDC2AI7eH8Efa3g4Ibi3D8b5A7faG2i6DHC5bH5gi1FDccA9fdbE8g4F7c5HB1i
hidden_triple c4e21I7fhha2efGdcii7fcd8B1e7iaH235D62EHFIDAG34F317EHI2f8g9eAc2dacidHB6egeB4g36I8a
hidden_triple 8bcdEfi7ai65cAgbdh17d9b8cEffI2H7aE3dC1HE9DG6Bd5gf3b8aIbcf1h5d97Ehagdi62cg4ibfcah5
hidden_triple egabdcfih9d67h521c2chFai47ecadE26g8i8be1I7cf4g6i83DaeBA53iFbHD7D873E19B6FibDGHeca
hidden_triple IHGCdFa52D1BIH5CF736EaGb98dFDIHe72ca5g34b16i8Hb16cidgeA94EFHG232Ef7ach4i73hbideaf
hidden_triple H5g1fI3dB6ICDH21E7dBAegCf8iCg5h96d2A2hd3A5ig6i1F24g5Chg3ifehbAd5d89bAgf3Af2gC4h9E
hidden_triple C1Bh7efDiI6GBad385DH59FCg1beG349abFhhB1FeG4IcFIDc825GaB4Iac68Eg738edia2fAEFg2hi3d
hidden_triple 8bc564ai7diEAhgcF216gCi25hDFd1bg8ice35idafb78gHb9ce6daic87ead265gdfbihac2aF843gE9
hidden_triple ibch7dfe1eAd6bi73hG8fecAi2d8D1BF35GI2FG9E8ad3CI51DG2H6a3bghfd9ef78di5cab4eic1bhfg
hidden_triple 5fdG3Habiia7Bf5C4hh231i4efg17F4EBIH3cib8G6Dae4HeCA9b76bdi5H763ag5a6Bc8idfcHI4age2
hidden_triple hbaI5cf4gdig2F185cfcED7ha29af852Gi34bdc6A9ghe57iC842fa78dA3feibi128D5cgfc5fG9bdah
hidden_triple fCd81GBEIG12F95D3Hhiebc4F7AeG8ibc16D9Dae7FCH2b63aDH5IGa5g4FihBCc2f78a94Edhic52gAF
hidden_triple 24i1ceH7Ffh1ibgDC53gefh4B9AD1C7efI2HIE7BAH6DCH6Bcd9E1GA3f8ibGE45ihdgc1FBg2def1C89
hidden_triple fe12h734iig813D2e6bdcIeFahgd8b6iCgae5A7DBH9F3cfiGa5h2dHiecFADgB1c4e726ihg268D95ca
hidden_triple hG53AIf42fcI8d27E1badEfGChIc8aG942fe7I26E14C8ed623Ha9GdbcIgEhaf9f71h3ebd15HDb69gC
hidden_triple eahCBGdi6Gd3f91bhef2i5Dh7ca17EB89fdcC8fdGEA2IBid13fH57if2hA3e7dhca75d9fb4eGiFbcah
hidden_triple 2ICf4aHEG8F7BE3D9AD1EGI83F2a5b98gfcdg8idcfb1ecDfa25g8i9g18fbe4cF3D5GI1B8EbHc1dIg6
hidden_triple baCd5i8gff75ahbidc4h96cg2eaef87dcAB97BA896EC43IDEB17fhae6cg84i2hdBiFe31gic7b1dfhe
x_wing B594ghf13adHfiC2gecg6EaB4H968A32g5idGIE8F4ACBdc2i51g688f7bdi3eaEb3ahfidg91DgC582f
x_wing If478bacE7EH6acbI41BcD957Hff95hcG4b141GbEIc683h2aDf57Ihc957afD22Dacf8IE7EGfI248ac
x_wing C9F2hgdEa7DEfiAC2hA823d57Fi4Ah7cBE9Fe794a683bb6che9aD7IC41b867eF5AIgdbH3HBGef3I1d
x_wing 65g9a2dhCdaigch5B6Ch2FE4ai7e9c1Fg8d2BghdieFcA1d6Bh3i7E8BD5ga3FI7F1cdIBEHiCe8B6G14
x_wing gab4f9Hc5fd38eBa7ie8igca2df43Afb59H7HIFCDGeaB2G51IHD63Ce8iafg2di6gbh43ea1bd5g3fih
x_wing f45gib38A8bg1CEfD9C9Ah4f5bgbaIf7345hEhfbADgICg3495hAfbaf8E2GI3D9ECDH1bg6D72Cfi81E
x_wing 26Cgi1h4eg4A5hb9cfEh9cDf1bg1I86GDCEBcgD8B5FIAFEBia37H4Dc5aFI2ghIa7Be8D6ch2F4cGe19
x_wing 31hF25dGidi7A3heB6e6BDGi3h1ied78BfACh2a3F4G9efGCI51hdB7D5BAFi3h2CFH9G1edahi54CB67
x_wing cd9a8b75F6G8Dc5iBA2aeFGihc4diFC582AG53GbadF98HB196GcdE7hBEiadf3iec7df1h2a64H2c5GI
x_wing fag2e49hCe9ha734fb3bD68Ie1g94AhFBCg5bf3gDE1ih8geICAb46a8Ie27FC4De639Hg2agC24a6Hei
x_wing e4ab36ghih3bdg9fae7if8eadC23BGF4EH91f1eCIHB7D48Ia2gCE62edga3if8afc9HBe4gigh56da2c
x_wing 5g1b964hCdbCh576iaiF83Adbge63BID17E8hiGFBECad1D57CHI62geFdH31bich917bedFbA456I8c7
x_wing 1GD5Cfh9bfHcGIb4eaeB9D81c7f9Dh62EAcgb36I1G54hgAeC48fb9D6g85I2accI1BfDgheh5bAg3If4
x_wing 6ghbdIEA3eCdhgaF2IIb1Fe38D7b8e7A439FGAI3F8BEDC465I2A7H1f39bG4hEh9bdceGfA4egahfIc2
x_wing CA5b97Dh6F8B43AE7I9G46ehacbAI8Cd2F5gBeghFicdad6c1ge2ihHdIeb67A3e2AG83I6d7CF91d8be
x_wing 7bhiAeD6CI1CFG4B8EF45C289agdh9e31fgbbCGdiFaehEFa78B3IdhI624G53aC7d1eih2fa5bHFCgd9
x_wing b5Fcgah94c1Ih4F7ebD87biea366CBe19D7hhIA4b7eFCe7D63hIb192hgFD31eGD3a5bF8i16eihcb4g
x_wing 6iACDEhBgHB4F795C1g3eBH1iD6afbi5Dc7hcD78B61Eie8ia3GbFd2gf5Ahd9c4A379B6HEiEhDFcgA2
x_wing cgd2hie6aa96Dc57hb58bgF1dc9bF914ghecg5a8b3i4FDcHi561bg8ae6ibc74Ib35gD61HF4gca8bie
x_wing 3h1gdBf59b7feI18cdie4c6hAGb8BGFc95dA5D3Ahg2I6af92edcH7gaed2C9fHfi28ged1c43HIAF7B5
x_wing IBH31GE64fEDiH23GaCGa5dfi28eD2gC9H1fa8fB5dg9Cg3I8fa2de26Cag8deiHA74iEfCB49Ef23aHg
x_wing gfhed29A3BAeg9cD8f34I81f2GeA83B59FDG6IgdcAHE2eBd68g13Iie1c28g64h3fi7dEBA4g21fecIH
x_wing 7D93FAH25ecagbhifdH6b5dig1cieD2C718FBH61543GIC179H6DEBa2chI5f4gfihdgbEca47EFA32I8
x_wing 2Fac5H4giID7Fb18cE85c4g9bFaDcHaIB657FaEghdcib792EcFAhDEbD9F3g18Ag68dE9bcCH9B1gEd6
x_wing 693DGba8ee41c6hi7bh2G9eaDfcDC52h9fa7GaFe4chBi2hI6a73eDAEHGC4b9fI6Da2e73HC7BHIF541
x_wing 2CDA698GE1HFEG24CIG5IH3DF1Bdb37eh96aIGabdfcEhh65Ia37Bde4bf9Ga8cfI83baeD7ca748ebI6
x_wing Df2GEiHc1HA34bf5iG7eic18fD2igHb6Dae3a4f5c7b8I2cei8agfD5ia84bcg6cb7Fi54aH6HDaGc9bE
x_wing 7a3F5hI2DBdF9agh35hEIdc2aG65i4Gh6BAC1c2Eid7F8Fhg1Bc4E93gE8daFiB96hBg5CdAd2Ac6i5h7
x_wing icHe2Af471gedf38ibbf4gi81Ce6ebcg9daHc816d527Idig8aBef3gb91HD3efeA62cGiH484ci5FGbA
x_wing 1fg8e3bd9ebigA4c68HcD2IF7Ae9ge6CHA24CA2dgE8IF64HIB1ec7bi3ef7dHA78f1dBiec4eA3H9fG2
y_wing AcEhidF2gBdIgF318e8g6abecD9EA294FhGcG6DC8Ae9bIHCB574AF3Bheai7F4D976ChbEAF5adgbICh
y_wing 83FB49A7EDEBH1GcfiGIA6EC48Ba2E3fhg94fh4Iga5bc97cDb5h1fb47eH6icacfha9DbegE1I73BF48
y_wing 4eb1FCIG8H734B9aefI6AE7HD2C1iGFc2Hdec8dGeab6iebf8idca7f3IB4eG8aGdh3a659B2aeIh7fc4
y_wing dH36ig1E2EAihCbF4Gb6G5AdC89cbFDH17I5G4Aibeh3f8I53gfbAd65hGD3i2Ai7bAehdFc1c4bF95Gh
y_wing g9e8AdfbCfAHe23igd3d2iFg8e1B7DF39E1H5C9BHA7D6A8F74Eb3i8F1DgB3i5ibC15HdfgdegCi6A8b
y_wing 5BHifC7Da19G2DEF83D638aGeib64egi2CaHHAbe3FDgiCGi4hab56GHFab493e25ACG9H64IC4fehab7
y_wing 5CFhdb17ihG231ief4iDAef7b3hCFIAbHg45G85d3f91b21DigeChfF9G2HCDEA4ECf918BgA28gedfI3
y_wing e7aHbi36D8f4eC1IGbib34fGHAe31Bi5fDHG4IF7H2EC1gheA4CB96begfi81dCfdh3ae7b9a39BgDF5H
y_wing iaB53f8gDdHfbi731EEg31dHBi625dcH17f9gfAdbiEcH3i86gEA428dEia36BGa278fdIECFC9G52DHA
y_wing 863DebAG9BI4ga8FC5e1gFCI82DA8f9gC4EbDe9bfa3HggC2eh4I1ff41hbgE9C9gH3De2FA3BeaIf748
y_wing icf2hGDAebe1i3478F74h1eFiC2chb4f9eG1f97eAH32D4Ae7b3hFi8bdci1F57A6987E2DCeGcfd2AIH
y_wing 7aH46I3Ebbi43EH6Ga5FCga29DH1cBfid5H7iEG8b1dcF8d6Ecgba9dh52gfai3cb9ah57fDfg1i43hb5
y_wing b63IeD1HGI816CGED274ehbaF3IhcGe16iBddA62I87EceBi74chFAf7bchiD151EHDG239Fci4afe27H
y_wing c8d7IAEFB925fhcdgaG6AE4B3I8d76cbhiaebih1f5gcdeAciGd82f1D2H3Gf5ihciBEF147FEGDA9B8C
y_wing B3g8FI5DaDhiEB16g35fa7CDhb98GC91F4E2FdbcEHiag9a5d72ch61EfbH3gi43i81DGbfEGb4fI5A3H
y_wing idc1e287Fh6Ai7cEdBg2ehd61c9dG6ei8bA35ibc1GdF81cH2Fd7IE6H47cEi2AbAgF8ic5DC594B1FHG
y_wing e18fB4iGC24icegfAH7c6i1he2D48ea3i2FG6i7Dhb3E1cb1e7fD89i5Bg4a8C6aFchieG42hGD2fc19E
y_wing hgfA2eC9ddbeICgFh1AI364hBe7E1G4H3IfbI48BGF51Cfcb5A9D7H7FDC918be2higEDacfc5ah6Bgdi
y_wing 2c7a4eIfHi8AbG64ceef48ciGabHi6g2aE4C14BFecH79g5Ci8d1bffaHci72eddg95FbC8acbEd1H6I7
y_wing 1EbFhidg3FdCg15b9hh7i2cdEA62h6c4a9EgdiGebhCFaCa5i6g8d29bAhe6g3dE3d17bFhI7FhdicAb5
y_wing 5FA9D2C784BH5CG6AICI7hfa4E2hcdg2fEi1gE23a98FD6aid5hbcG2g3fid1hEah5Bg3iD694F1h5gb3
y_wing 5bg4c8a9fcfda5928giHafbg5cdD18C6EG2Ibef9g4hacg3ib8a64EAg3HDFIeBf9251CDghh4e7I2cf1
y_wing hf13Ibgede7i1463b8bc4HEgf9aD1C2FHI7EGBh9A5dcfi5fDG3h1Bc4bGhA5FI6h7529a4cAIEFc42hG
y_wing 2HIAdE67c6G5bhcd1iC14G6iEbhHd3691b5ggFbc5hIdAI5A4278CFEbgh1F39dd3higb1F5A96Ecdgh2
y_wing Ef3iadHb77biEf8C1dd1Hb7c9f56C7d251HiaHdcifEGbbi578a6d38G2f3iD5AC5F1DGBI89DAHEB7CF
y_wing 1dFci7Be8ceB6dHi17hiG5AB64cbh375A4ifdf1HbI3geeg9d638bAI15bc6GHD62HAG4eci7CD9HEAF2
y_wing db3g5iA8Fg9ah6dEbChfE3b14gI28IAD67CEa7dEhcF9BEC62IGH14iA84c5bFGcdbf7hi5Af5gi1b3DH
y_wing 5hBfacIG4F79Ehdab33ad2IGE6hDIfcb875a8cegfabD9G214EICHFB6cad5hI71ehIgf43b9dghcbFa5
y_wing Agf8ICbedcbIDE618gDH5AB79F3g41F3E8ibef89D23gaic2G8A64e2i35fD7aHf142gHECiHEgCa9dbf
y_wing a879cfe2dbI3ae487fd5fbg8c1iGBE8D3F9AHF9g2a4ECC4A5F9BHGf1b4hgi3ee743iB1Fhi3hfa574b
swordfish 8IGFad3B546C52Ig8aaBeC7H9FDgcH95bda6e1Fdhgb3i2dia36hegce4h9aFgbi7ab63e486h2gdeaI3
swordfish fgCieda2hh2D36aigea59B78D3fB9geHF3Da4H5ACB7F9Ca6gdie8Bg6a89C25DEDBF17H9CI3HdBefag
swordfish bFAEd3IHg5C869gBad49gbH15F3C4IgfHaE21b6d5I3g88geacbd9f6e38adg29Iabc768d5gHd9befca
swordfish giHcf2Ad5de3g1i82f1fb8d5Gci81i6Gd2ECc7debAF9Heb6ic8D17icA4H7EF2B85A9F3GD6DG2ECIHA
swordfish DfC8gIbAEE7IbA4f3H18befcDg96IHA3eg42G3E9D2A8F21Df8gIe39Dfgehc21c5A4Bfh9GhbgcI1efD
swordfish 7Faibdch5i5cah7FdBd28E63gAihG5C9AdB6A3F2d8e9g2idF7e1chEhi41F27ccAB7eih6d6dGhcbie1
swordfish aH5Bc64ig9gf58DacBc2D9g1FE88Ec49gBa6gi2aFc5hd6dah25ig34ag6e8c2iEciG42hf1Bf83aI7de
swordfish 6HaGI54cbib43FHaege3g42Ai8fh7be1Ifdca69HCD27edecb7fh9ab9ef83g1dcafID75bHgd81Ebcf9
swordfish eBh3dgI6ag1dhf92e39CfaBegd8AH3I564GBf9B4G3a8eDe728A3If8fagCDeB92g95ahf3DC4efI2hag
swordfish ICAgHd65bHF23aei7d47EbFica8c98e72a4FB1F8D3E9Ge4g69a82c6Bcaegd89a8DIB67cEg59dcHbFa
swordfish Fe28GIda397AC2dFehHd3aeFB9Ge8IBFgCd14AF593HG22Cgdhai6ea6dgCh5BigBhi4ea363IeFa27hd
swordfish ED6cHgBA9I372EA6DHbhaF49g5cf1heIbdcgc5I174H2fgbdhFcA9ed7E91HcFBaI2gC658d8FcdBe9ga
swordfish 7h26AcdIeA6dIeBcGh9c57d81FB59hdB76CAd1Fc9eH2Gcb71hFI54fe12c47H9bdchgIE1FhgIef12D3
swordfish 1i46EbcHGc75di8bAFbF8G3AiDe8d137E62iGbiAHFeCdF53I248G1dAbe6c7iHEcG8Ai46BiHFbd71e3
swordfish dc58fgaibg1iDbc8fef2H59ad3gAG39DHE26if4BGE3AH85BAC67die8fc12i7dBd1GEIf8ccigfH42eA
swordfish B3fdieHgAHEa2fgd937d9aC8Bf51GH3E4IB6cf2i8a5dg5Id7B6cA84Be6Gc1H998gea2fcdfacHdig5B
swordfish 2eCfIha7dI7h42afe3Df1CEGhBi6A49CB7HE83eGAfi42Gi2eH43f1chgaDe2if5BiH63d1ga4fBGiec8
swordfish h2GAc4EF9d5A7fi28c6ichBe1GdBG4ehfI3Aic84127EFA6EciG4BHcd2fgAhI5g16ie8C4B5hi2dcf1G
swordfish 4eG38ifBabifae4387aC8gfBd9ef2d5ih71cia3dgf2ehG85Bc1I6de7biac8df3698dEaGBHdaf27eC9
swordfish 7Ih6DC1eBef4agBh93C2ah9e6G4fCBe1gI4hID73f82aeh1eI2DCfG4h9g3fe2a25fDha7CIag3Be9Dh6
swordfish eiG86bdcaHb64Ace79c4aI758bffe4G9Hc12b7IcEAf8d18cb4F7IEia563Gb4H76baH49ecDcHe29afG
swordfish Eb71Fh93dID3b57Ah6AFhCIdbGe3IbeH16D76Ae749hb37h46CbeI1DGihAfCeb8Cf42e7AiB51iG34Fh
swordfish ie27hC4af13hdbfi7ef7dae9C2hb639DAeh7diG8F5bCa5haCG269dC4i5ahg6bh2efiga43Ga6bC48ei
swordfish bah5cg6dId59b1fcg86gcD89bEa1I5HbD7cF76bIEca84hc4fga9b5Iba74HEF33hgA6E49BED6CI2Hag
swordfish g48Ci651Bbie8DaGCFa36gBeHIDd7aF5bCH9e63Dhi27a8bia3gD6efedigh12ccAGBf4IEhi825ac64g
swordfish fAH9G45bCic7h52Af4DbE6cAgh9E64bhCI1G1g3EFi8D2b8iADg35F8iFcb5DgA3Db71H6iEgE14i6bcH
swordfish DA7596CHBeh3g2ADf92fi4hC1egc4Ah5g9B6i5hcFBG4A6G2I1Dh3ehC6Bg9eA41ieF4h2gCgBD1356ih
swordfish dHg5c91bf52f1dHg9cc1Ib6GdH5a9c7hF5db2FEdIAcG8hG4cE2F1I9DbF1EH3gg5ahb3I64FC89g4bEA
swordfish 8EgFi4bCabcihAg65D1643EbHiGcgbi4he16iD5A3F7bH68AG2eCDiEiFBg1483g23DHiaFeDAH5FCIG2
swordfish if1ECBG4H85Dfi7C2AB37D8A6IE3a2gf5I8DdifHaCEgBg8e2di1f3ag8i5D23ff2C1gHD59e4iCBf8Ag
