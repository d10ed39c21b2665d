Model nights, from survey/. Columns and rows count from 1.
Bucket Cove: 5,5>SLANTS 10,6>ORDERS 2,6>RELOAD 13,4vAGENTS
Soggy Bottom: 12,6>CYST 12,2vASPECT 7,5>BROWSE 2,6>ACTIVE 5,4vDAINTY 9,3vEMOTES
The Stepping Stones: 9,4>DROWSE 6,3>LEGION 6,3vLADDER 1,5>GOWNED 14,3vLETHAL 5,4vTEAM
Sea View: 2,3>ETHYL 5,4>OAR 7,5>EVENS 9,5vEDGY 1,5>CLIMB 10,4>OILMAN
Two Creeks: 8,7>LIGHTS 7,2vALTARS 6,3>ALDER 9,2vCENT 4,6>STAR 6,5>LAITY 1,5>RHEA 13,8>ONE
Canute's Point: 7,3>BLONDE 13,3vRATTLE 9,2vPOSSUM 4,5>FORUMS 4,5vFIDGET 5,2vDODO 8,9>BOWERS 11,6vDINES
2026-01-01: 8,5>DASHER 9,5vABLATE 6,7>GUILT 7,6vCUTIE 13,4>EGG 2,10>DIMPLE 5,8>GOTTA
2026-01-02: 5,4>ENTRY 5,3vBELLES 1,7>STYLE 5,6>LOTION 10,5vGNAW 11,7vHERE
2026-01-03: 10,5>UNLESS 6,6>FELTS 4,5>LAIR 13,5vENAMOR 4,3vFELONY 1,4>GHEE
2026-01-04: 5,5>SKEWS 9,4>ITCH 1,6>DIPSO 13,4vYOKING 2,2vATTAIN
2026-01-05: 4,6>ADORNS 4,4vNEATLY 9,7>OASES 12,6>WILD
2026-01-06: 9,4>SIPHON 6,3>MADAM 2,4>CRIPES 13,3>HEM 2,4vCOG 1,5>ROE
2026-01-07: 10,2>ARDENT 13,2vEGGCUP 7,3>CANT 7,3vCLONED 2,6>FLORIN 1,5>MI
2026-01-08: 4,4>GYBED 1,5>EXPO 1,4vGEISHA 4,6>BETAKE 9,5vDENIAL 7,8>DEIGNS 11,5vPRONTO
2026-01-09: 6,5>CONDOS 7,4>GAIT 4,3>DAME 4,3vDRYS 1,5>SPRY 10,6>NOVA 13,5vDATIVE
2026-01-10: 3,6>SHYING 1,5>TEA 8,7>OARING 7,5>OAFS 11,6vDITTO 10,4>ASHIER 14,2vEXECS
2026-01-11: 7,7>DRESS 4,6>DOPA 5,5vMORPH 9,5vCLERIC 8,9>LIMPET 12,8>HAND
2026-01-12: 1,6>SYSTEM 5,7>RID 7,8>OOPS 10,3vBLOCKS 7,5>GYRO
2026-01-13: 10,4>SHANKS 8,3>TRIAL 4,4>CARGO 8,3vTOOTER 5,7>NEWEST 1,6>SPIKE
2026-01-14: 6,6>IBIDEM 8,4vPSI 6,4vWRING 10,7>RAFFLE 14,5vSALIVA
2026-01-15: 11,6>DRAFT 10,5>HA 10,7>POET 11,5vADORN 10,9>ENMITY 6,4>HYDRO 9,2vRURAL
2026-01-16: 2,5>LAMENT 1,6>CAD 7,5vTHROWN 4,8>IMPORT 9,9>ALLOTS 14,4vPITTAS 7,6>HEROIN 12,5>ARIA 13,7>STY
2026-01-17: 11,3vINBRED 7,3>BAGGIE 8,2vHARPS 10,5>ABHORS 4,5>SWAMP 1,4>RADIO 6,6>DASH
2026-01-18: 1,5>GAWPS 5,4vASHY 5,4>ASKEW 9,5>EVICT 13,6>OFT 11,2vDIVINE 8,3>ROBIN
2026-01-19: 2,7>TRENDS 7,2vSTINGS 7,2>SPED 9,2vEMO 6,4>VINOUS 7,6>GRANDS 12,5>AVER 2,5vTETCHY
2026-01-20: 4,5>BOTNET 9,6>AMPS 12,5>IRKS 1,6>BODE 2,2vDOLLOP
2026-01-21: 10,4>CEDERS 11,3vDEAFEN 6,7>ADVICE 6,2vCAMERA 3,5>DIRELY 1,4>PHAT
2026-01-22: 1,3>CHEEP 4,4>MARMOT 8,3vGOBLET 8,5>BONCES 12,4>BIND
2026-01-23: 9,6>ANGST 5,7>ALOFT 7,5vBIONIC 4,5>PLEBE 1,6>HULA 2,4vFLU 13,5>IDS
2026-01-24: 3,5>BARNS 1,6>STEM 7,4>ALDER 10,4vETHYL
2026-01-25: 1,6>SEXISM 6,5>ADD 8,4>INDITE 11,3>HARM 1,4vABSORB 1,8>REINED 11,2vWHINNY 13,3vREDOES 13,6>OCH
2026-01-26: 1,3>GLOP 3,2vBOSSED 3,6>ELATED 8,7>OLD 10,6>INSTAR 7,5vDECAFS
2026-01-27: 1,8>SYSOP 4,9>WITHAL 9,5vTRIPLE 9,5>TENDS 7,7>DRILL 13,3vMISSUS 13,6>SEC
2026-01-28: 12,4>HYMN 8,5>CALVE 9,5vARMPIT 7,8>DEPICT 2,7>SPIREA 1,6>HA 4,6vDICEY
2026-01-29: 5,4>CAIRNS 10,5>OCELOT 12,6>NAH 7,3vDIKTAT 3,7>BEGGAR 4,5vALERTS
2026-01-30: 7,5>THEM 9,6>MART 2,6>PUEBLO 4,4vAGENTS 12,7>ANTE 14,5vANTHER
2026-01-31: 1,5>GLINTS 1,5vGLOWER 6,4>ICILY 8,3vLINGER 6,7>TOECAP 10,6vMACAW 10,9>ABAFT 12,8vBAA
2026-02-01: 1,5>PROMPT 3,5vOLD 7,4vASTRAL 7,8>ADORNS 11,7>AUGER
2026-02-02: 8,5>FLATLY 13,6>AFT 10,5vARISES 5,6>HORA 1,5>NIMROD
2026-02-03: 10,5>BRACTS 5,6>REMADE 12,5vANNALS 1,5>DICIER 6,4>ALTS 1,7>BONCE
2026-02-04: 1,4>GROTTO 6,3>SAMPAN 11,3vNINES 10,4>SILO 10,6vRIFER 10,6>REALTY 7,7>AGEISM 2,6>LINKUP 8,3vMEG
2026-02-05: 7,5>ANGERS 10,4>BEADS 14,3>IT 7,4vCARROT 5,8>EVOKES 5,5vBLEEPS
2026-02-06: 6,5>SYNC 6,5>SYNCS 10,4>UPON 10,3>MUSING 8,4vANKLET 6,5vSIGHTS
2026-02-07: 11,4>LIMBS 9,5>OHO 4,4>AUGHTS 1,5>GERMS 2,4vBEAR
2026-02-08: 10,4>ANTLER 14,3vDEAFEN 9,7>CERISE 10,6vMEDIA 7,9>WAPITI 4,8>MEGA 7,6vPRAWN 6,6>OPT 1,7>FLIER
2026-02-09: 4,5>SLANTS 6,5vARCHES 1,9>AERATE 9,6>OKRA 12,7>DACE 13,7vAGED
2026-02-10: 10,5>RESHIP 6,4>COWBOY 7,2vALOHAS 4,2>PIRATE 4,2vPERTLY 1,3>LYRES
2026-02-11: 1,5>BRING 3,5vINTROS 6,2vNEWSY 6,3>ENOUGH 8,2vFOGIES 10,4>OILMAN 11,5>PAIN
2026-02-12: 1,6>OTTER 5,5>OMEN 1,3vABHOR 8,6>OVENS 12,5>ACES
2026-02-13: 8,5>UPTOWN 11,4>LOATH 3,4>BIDDEN 1,5>WREN
2026-02-14: 10,5>ENLIST 8,6>GYM 8,3vBANGLE 4,4>TAXMAN 1,3>SEDATE 2,2vHELLO
2026-02-15: 7,6>REORGS 6,5>GEM 12,5>INCH 5,7>DRAWN 2,8>UNDOES 3,6>SPA 2,7vFUEL
2026-02-16: 11,4>ACRES 8,5>BRAN 3,6>TONGUE 1,7>SHIN
2026-02-17: 8,4>PLANET 12,5>RIGS 5,5>BOLA 6,6>HONOR 6,6>HONORS 8,4vPANNED 6,9>TIDIED 3,8>PLEA 4,6vBALKS
2026-02-18: 6,5>DRIPPY 3,4>FETA 11,6>OVULE 1,6>THAWED 8,4vBIOTIN 4,2vACE 13,5vMUFFIN
2026-02-19: 1,5>TREND 3,4vGELCAP 5,4>ARROWS 10,4vSTYLE 8,7>MELTS 12,6>ARM 13,5>OAR
2026-02-20: 10,5>NEATLY 9,4>COWL 14,3vAFLOAT 6,6>BORNE 7,5vGOITRE 2,9>FISHER 3,5vHOURIS
2026-02-21: 4,4>SHYING 9,5>OCHRE 13,2vBAGELS 10,3>DETAIN 5,3vGHOSTS 1,6>WHAMS
2026-02-22: 9,4>APTEST 5,5>GLYPH 14,5>AN 2,6>ALSO 2,5vBANGLE
2026-02-23: 11,6>SPRAY 14,4vCHALET 9,8>INCITE 5,7>FACET 4,6>NIL 1,5>GALE
2026-02-24: 4,5>KARATS 9,4>AFTERS 11,4vTROLL 5,6>NEW 10,7>CLERKS 4,2vGROK 1,3>SCARP
2026-02-25: 1,6>LISPS 5,5>UNREEL 10,6>AGENCY 12,3vARDENT 11,4>GREYS 8,7>DRY
2026-02-26: 11,5>LYNCH 14,5vCRIERS 9,10>BODGES 9,5vCOBWEB 6,5>SYNC 6,7>GERBIL 2,8>OPTION
2026-02-27: 8,5>THORNS 4,6>POSTIE 1,7>LAPIN 12,4>AIDS
2026-02-28: 5,5>HUNTED 3,4>ARUM 10,6>OGLE 3,4vARABLE 10,6>OGLERS
2026-03-01: 9,5>COTTON 13,4>LIP 9,5vCENSER 4,6>CHAISE 7,2vOUTHIT 6,6vAIM
2026-03-02: 1,4>FRENCH 6,5>IRIS 9,6>OPT 11,7>ORBIT 3,3vCEASED 14,4vCANINE
2026-03-03: 8,5>BARKED 4,6>CORNET 4,3vENACTS 13,6>OHS
2026-03-04: 10,4>SHANDY 6,5>GUSTO 12,4vALOHAS 8,7>NEIGHS 7,9>ADEPTS 4,8>BURP 1,9>ACMES
2026-03-05: 10,6>AFRESH 5,5>GARNET 6,3vDRAPES 2,7>OUTLET 4,6vNTH 9,4>WELKIN 5,7vLILO
2026-03-06: 10,6>OSSIFY 7,7>CALF 13,5vFIDGET 8,5vBLAMES 5,5>NIMBI 1,4>PHONE
2026-03-07: 1,6>BUCKLE 6,5>MADAM 9,6>TANGO 12,4vHIGHS 8,3>EVENT 7,4vWASHY 12,5>INFO
2026-03-08: 1,4>DOLTS 5,5>OGLED 8,4>MITER 11,3>HOOPS
2026-03-09: 11,4>MANLY 8,3>ELSE 3,4>POGROM 7,5>FUEL 1,5>DRAW
2026-03-10: 10,6>ACCORD 10,4vABATED 6,4>HYMNAL 1,5>CLOTHE 3,4vCOLONY
2026-03-11: 6,4>OPTS 1,5>BESTIR 2,4vGENRE 6,6>CAHOOT 11,7>ADULT 11,3vRAGTAG
2026-03-12: 7,6>CEMENT 12,5>ASPS 8,4vAGENT 6,8>OUTBID 6,4>AWAKEN 4,3>DIM 1,2>FLEA
2026-03-13: 11,4>GILDS 11,4vGOTH 8,6>KNOTTY 8,3vCANKER 4,5>SPAWN 6,4vCALKS 2,8>SLATS
2026-03-14: 10,4>TARSAL 11,5>NEON 7,6>MANLY 4,5>RURAL 3,6>HEP 1,7>ROE
2026-03-15: 11,5>SHAWL 7,6>METRO 4,5>COVEY 4,5vCLOTHE 13,3vGOADED 2,7>ABOUT
2026-03-16: 3,6>GRILLS 8,5>ITS 10,6>OPUS 12,5vLUSHER 3,4>SUMMED 7,10>RIOTER 1,5>PEA
2026-03-17: 10,6>ACTING 6,5>WHELP 1,6>FOIBLE 3,5vPINYIN 8,2vARMED
2026-03-18: 1,3>GLOP 4,4>ARGYLE 8,5>ARMIES 11,4>PRINT
2026-03-19: 4,6>HOSTS 3,5vAGENT 8,7>OMEN 11,6>ANKH 14,5>EM 11,8>TOXIC
2026-03-20: 6,5>CANNOT 10,4>LAPSED 7,5vAFRESH 3,7>SCOUR 5,6vBODES 1,8>FRO
2026-03-21: 1,6>CASKS 5,5>APEX 7,3vAGEIST 7,7>SCHIST 10,5vGRIPED 6,3>TACT
2026-03-22: 1,4>BRINY 5,5>ALPHAS 3,3vPIGEON 9,4>MIXED 12,5>NOSY
2026-03-23: 11,3>COLDS 12,2vCODERS 7,7>DRIERS 9,4vALPINE 7,7vDRY 5,4>PANDAS
2026-03-24: 6,5>DOWNS 2,4>FISCAL 1,3>DOPA 10,4>ARKS 13,3>ICY
2026-03-25: 10,6>LAPDOG 6,7>PANDAS 2,8>LOOFAH 3,5vALTO 1,5>CRATED 5,3vFOES
2026-03-26: 1,3>TRENCH 3,2vFEAR 2,5>GRANNY 7,6>OTHERS 10,5vBEDDER 9,9>LEGATO
2026-03-27: 6,5>FRONDS 8,3vBLONDE 3,8>MISCUE 11,6>OWED 13,5>HIT 4,5vHOLING 3,6>CODA
2026-03-28: 1,6>STRAND 1,4vMYSELF 1,9>FOMENT 6,5>IDS 8,4>UNCLE 12,4vETHOS 12,6>HAFT
2026-03-29: 3,3>HUSTLE 9,3vDINGED 1,2>CLAN 9,4>IONS 8,7>NEWSY 12,6vHYENA
2026-03-30: 1,6>GLYPH 5,5>ATOM 7,6>FATWA 10,7>EXTANT 13,3vAORTAS
2026-03-31: 1,5>BLAGS 3,5vATTIRE 5,4>ANGORA 10,5>SALLOW 8,2vPHOOEY
2026-04-01: 8,6>SCRAM 12,5>ACTS 4,5>SIGMA 1,4>DATUM 2,4vALONE
2026-04-02: 9,5>GLASSY 11,5vASPIRE 9,3vBIGGER 6,6>FLAG 6,5vIFS 5,7vITCH 9,3>BEHELD 14,4>AN
2026-04-03: 6,6>DOPERS 11,5>ACIDS 4,5>GRID 7,4>ALTO 1,6>FARO 9,2vFATTEN
2026-04-04: 1,3>PROLIX 3,4>NOT 5,5>SADDLE 6,5vABIDE 8,2vFANDOM 8,7>MOMENT 14,3vOUTLAW
2026-04-05: 1,5>CHOKER 5,4>REALTY 9,4vTHY 10,6vERGS 3,2vENROLS
2026-04-06: 7,6>DARING 5,5>DRAT 5,4vADDS 10,4vFRIGID 1,7>DOLTS 9,8>FISHES 13,7vBEEN
2026-04-07: 10,6>ENROLL 9,5>TWEED 7,7>GAINS 7,5vARGOSY 4,5>MYNA 4,3vLIMIT 1,3>COWL
2026-04-08: 11,5>CLOTH 12,3vDOLING 10,8>CAGILY 7,3>DEFEND 4,4>GATOR 1,5>SUMO 2,5vUPWARD 10,3vEH
2026-04-09: 2,7>INFRA 5,6>ELBOW 8,5>HAMS 11,4>UMP 13,5>ABS 2,6vPIVOT
2026-04-10: 1,5>BLACK 3,5vALLOT 2,7>PLAINT 7,8>INGOTS 10,5vBEGONE 9,6>BETCHA 7,5vANTI 1,9>DITTOS 14,5>MY
2026-04-11: 7,4>DETEST 12,5>ALTS 6,3>LIRA 2,5>EMOTES 1,4>DRAT 10,4vELEVEN
2026-04-12: 1,5>STRICT 6,6>ORPHAN 10,7>SOLS 13,6>ALP
2026-04-13: 10,3>TOWARD 8,4>ERA 12,4>EX 8,3vDECAFS 4,6>PITTA 3,8>BRINKS 5,5vFINISH
2026-04-14: 6,6>CELLOS 11,5>IDLE 7,5vGEEING 14,2vAMPERE 11,5>IDLER 7,9>NOHOW 4,8>TALI 5,7vHA
2026-04-15: 1,6>PALLOR 5,5>TORTE 2,3vDISARM 8,6>IMPEL 12,7>AVOW
2026-04-16: 4,6>INSTEP 9,4vALPINE 9,4>ABIDES 4,3vAIRING 11,2vARISEN 11,6>EVENS
2026-04-17: 1,5>GYROS 5,4>UNFED 8,5>MOLDS 12,6>OVER 14,4vACES
2026-04-18: 7,5>SKETCH 12,6>EDIT 9,4vBELAYS 4,6>ERGO 1,5>PLOW
2026-04-19: 7,5>BIRTHS 12,4>ACTS 8,5vIF 10,5vTRILBY 9,8>ALIGHT 4,7>OBOES 4,6vBOWER 1,6>SCAB
2026-04-20: 3,5>GLASSY 8,6>ENTOMB 2,6>BOAT 13,7>ERG 1,7>RE 11,5vCOCOON
2026-04-21: 4,5>EULOGY 5,6>MOW 9,4>BIGOT 12,5>RADS 6,4vFLOWED 1,8>STRIAE
2026-04-22: 3,4>SCENIC 1,3>PSI 5,4vENRAGE 1,6>FLOORS 4,9>PEAHEN 9,8>INFECT 12,3vACHENE 11,6>TEXTS
2026-04-23: 11,4>SPLIT 7,5>DOBRO 7,2vMENDS 2,6>ETHICS 5,2>DEMONS 2,4>PISTON 3,3vLITTER 1,7>RHEA
2026-04-24: 6,5>DEISTS 4,6>ABORT 1,5>SCUM 11,5vSECT 12,8vAD
2026-04-25: 1,6>CORNS 2,4vATONED 1,8>HEREON 5,5>AGGRO 8,6>ENLIST 12,4vMISER
2026-04-26: 5,5>FRANCS 1,4>BINGO 10,4>ANGELS 2,6>CARTED 2,4vINCHES
2026-04-27: 9,4>LITCHI 6,5>DECAF 7,4vPERIL 3,7>TROPIC 14,4vIDLY 2,8>DO
2026-04-28: 2,3>BETTER 6,2vDEFOG 1,4>HERO 6,6>GANGS 10,7>ORRIS 12,5vMORPHS
2026-04-29: 9,6>PRYING 7,5>TRUE 2,6>PRESTO 4,3vBASELY 1,3>FLAB 12,7>NOON
2026-04-30: 1,5>BADGES 6,6>OFF 2,3vABASES 2,3>AFGHAN 8,5>IDS 10,4>ANT 12,3>ARMS
2026-05-01: 3,8>INSTEP 9,5vODDS 7,5>MYOPIA 12,4>THAN 14,2vDIAL 3,5vOPTING 7,5vMODELS
2026-05-02: 2,4>GANTRY 1,5>CON 7,5>ABASH 11,6>EPICS 13,4vGRIPER
2026-05-03: 7,4>GREW 9,5>RENT 12,6>OPTS 4,6>VIGOUR 5,4vDRIVE 1,4>WORLD 2,3vBOATED
2026-05-04: 1,4>NTH 3,3>ELFISH 8,4>ACTING 11,4vIDLED 6,3vINKIER 13,5>OHM
2026-05-05: 3,5>SHANDY 5,3vHEALTH 8,4>BASINS 13,5>OLD 11,2vALIENS 1,7>CARAT
2026-05-06: 11,6>DOWEL 8,5>SHOAT 6,6>RHO 1,7>ADMIRE 14,4vAMERCE 4,3vBIOTIN
2026-05-07: 1,5>DRYS 4,4>AFTER 7,5>MERMAN 11,6>TOTAL
2026-05-08: 7,6>MORNS 3,5>MITRES 4,3vORISON 2,3>PROXY 1,4>HA 11,4vMISHAP 11,4>MODAL
2026-05-09: 3,5>CANCAN 7,6>TORPID 11,7>FOG 3,7>NOVAE 1,6>TWO 1,6vTAIGA 13,8>OW
2026-05-10: 1,5>SHANDY 6,4>MESCAL 10,2vGLARES 10,7>SKUNKS 8,6>ERE
2026-05-11: 7,6>GADGET 11,5>BITER 14,5vENRICH 8,4vNAANS 4,8>DIETS
2026-05-12: 1,5>SYNODS 6,5vSLICES 4,4vFORGOT 6,8>CESIUM 11,7>ACTS 10,5vINPUT 14,6>AT
2026-05-13: 7,5>RIGORS 11,4>EACH 3,6>SNIPE 14,5>EM 5,5vRIPSAW 2,9>DETAIN
2026-05-14: 1,3>CHITIN 5,4>DORM 3,2vEITHER 8,5>ACIDLY 3,6>EDUCES 13,3vLAYING 12,3>CLAD
2026-05-15: 3,4>ANSWER 1,5>DEN 9,2vRUSTY 9,5>TULIPS 11,5vLANCET 10,7>GNUS
2026-05-16: 4,6>THORNY 2,7>CRIER 9,7>ENTITY 12,3vCOHEIR 14,8>OH
2026-05-17: 2,4>BATCH 6,5>ARCH 1,5>DEW 9,5vHULLS 9,6>UNSTOP
2026-05-18: 4,3>BIOME 1,4>GAMES 2,2vAGATES 5,2vPISTES 4,6>GEEKS 8,5>ABACK 10,4vFANG 12,5vKEELS 10,9>INSTAR
2026-05-19: 10,4>EXTOLS 13,3vLOOSEN 8,6>DIRGES 4,5>SCHWA 4,5vSICKLE
2026-05-20: 5,5>WOMBLE 1,4>DENTAL 2,3vBELIED 10,6>RESIST 10,7>AXON
2026-05-21: 1,4>HINGED 2,3vLIMIT 5,4vEMBED 5,8>DIADEM 10,7>ANKLET 14,2vDATIVE 4,6>OBLIGE 7,9>TOR
2026-05-22: 1,5>CRANED 3,6>SUN 5,7>SLEIGH 10,6>APPEAR 7,6vFEARS 14,3vALTARS
2026-05-23: 7,4>THROES 12,5>ORCS 3,3>DELTA 1,2>LEA 9,3vBREWED 1,4>FROM
2026-05-24: 3,6>CYST 3,4vESCROW 1,8>FLORET 6,9>IBISES 11,4vCANVAS 10,6>GNOMES 14,4vABED 9,7vFESS 11,8>ALL
2026-05-25: 5,5>ABORTS 2,6>HINTER 10,6>OFT 12,7>AIMS 1,5>MAP
2026-05-26: 1,5>SYSOP 5,6>ARIA 8,5>LOGOFF 11,2vACTORS 10,7>ASSERT
2026-05-27: 6,6>WACKOS 3,5>SPLAT 1,7>BATMEN 2,6vLAPSE 11,5>APTLY
2026-05-28: 8,6>WHIMSY 13,5vHYDRO 9,9>DEBTOR 8,4vNEWLY 3,4>URCHIN 1,5>GAP 2,5vAKIN
2026-05-29: 1,4>DHARMA 5,5>EXERTS 10,4>ARTSY 14,5>AD 7,5vEMOTE
2026-05-30: 6,5>LYRICS 11,4>ANNEX 14,3vDEFEAT 6,2vGALLOP 4,7>DEPORT 3,4>GIRL 4,6vEDGE
2026-05-31: 4,6>THANKS 9,5>ADMEN 12,4>RADS 4,4vDETERS 1,4>GRID
2026-06-01: 1,6>WOMBLE 6,5vDECKS 2,5vCOINED 6,7>CLOUD 10,6>IDES 13,5>ANT 9,6vHURRY
2026-06-02: 11,4>BENTS 12,4vEBONY 8,6>PHOTO 5,7>GAGA 6,4vBEWAIL 1,5>CERISE 4,4>TABOR
2026-06-03: 11,3vAMENDS 8,3>ALGA 8,3vAGHAST 4,5>SCYTHE 4,5vSILENT
2026-06-04: 3,6>ENROLS 1,5>BAY 8,5>ALOFT 10,4vCONGER 9,8>DENIAL
2026-06-05: 10,6>MONTH 8,5>DRAG 10,6>MONTHS 3,4>NEBULA 6,4vULTRA 2,8>AIRMAN
2026-06-06: 1,5>STANDS 6,4>UMP 8,3vOPENED 7,7>DELTAS 11,5vDRAINS 11,5>DEFOG 14,2vDIPOLE
2026-06-07: 1,4>ROTUND 6,5>ORALLY 11,6>EDICT 2,4vOFFING 8,2vINLAYS
2026-06-08: 3,5>GROWLS 5,4vCOL 7,4vELECTS 7,7>CHORUS 9,6vNOOSE 1,6>PRO 11,5vACUTES
2026-06-09: 10,5>BAREST 8,6>PIES 6,7>GHAT 3,8>PATOIS 3,3vMISHAP 1,4>WHINED 5,5>MOBS
2026-06-10: 8,3vPALLOR 8,4>AMPLY 12,5>OXEN 4,8>BLUER 14,4vDEMOTE 5,6vFILTH
2026-06-11: 6,5>CORSET 10,4>BAHTS 7,4vDOOMED 13,3>AIR 3,8>GENIES 4,4vETUDE 5,2vFAX
2026-06-12: 4,6>ANTSY 1,7>BELT 8,7>EARN 11,6>ANGST 2,4vCOMEDY
2026-06-13: 10,6>BLASTS 12,3vIOTA 6,7>RAMIE 1,8>WIMPLE 2,6vDRIFT 2,5>ADULT 7,4>GINKGO
2026-06-14: 10,4>PINONS 11,3>METE 6,5>SORTA 6,5vSIGHTS 1,7>BELONG 2,3vBRIBER
2026-06-15: 10,5>BEYOND 5,6>INSOLE 2,7>GHAT 1,5>MISTS 2,4vKING
2026-06-16: 11,5>HARPS 7,6>ANYHOW 2,5>NOUGAT 1,4>BED
2026-06-17: 10,4>CITRON 11,3>HIED 10,4vCRYPT 6,7>BLIMP 6,5vHUBBY
2026-06-18: 4,5>ASPENS 4,6>MOAN 9,4>AFRESH 12,4vENVOYS 1,4>CENT 9,7>DEPORT
2026-06-19: 7,6>KINKED 11,5>BIDS 8,3vHEXING 5,3>ITCHES 5,2vTITHE 1,6>SMOKE 3,5vBONUS 12,4>LAIR
2026-06-20: 7,4>UTTER 10,4vEGGS 11,7vONYX 2,3>MERMAN 1,4>CURE
2026-06-21: 11,5>DEPTH 12,5vENROLL 7,4>RADII 7,8>POTATO 7,2vENROL 4,6>AISLES 10,7>FARMER 5,5vTINGLE
2026-06-22: 1,5>POETRY 6,6>ARMS 9,5>INFIRM 12,4>MOAN 2,4vDOWNED
2026-06-23: 1,6>EXALTS 6,5>ADMIT 9,6>TOGS 12,5>IRKS 1,5vDELUGE
2026-06-24: 3,5>PRIMPS 5,2vBEGINS 2,3>FINELY 8,6>OGLER 11,5>WETLY 1,4>TA
2026-06-25: 1,5>GROWLS 6,6>OMENS 3,3vADORER 8,5>YEASTY 13,6>OCH
2026-06-26: 3,4>SNORTS 5,3vHOLING 1,6>LANAI 8,5>ON 9,6>OLD 11,6vDROPS 9,8>GHOULS
2026-06-27: 10,5>DEMIST 6,6>STOLON 13,5vITALIC 5,5>HA 1,4>DITTO 2,2vFRIARS
2026-06-28: 7,5>BRACTS 11,4>AUNTS 8,3vBEREFT 5,7>CAFF 6,6vGAWKS
2026-06-29: 11,3>BERYL 12,2vDENTS 11,6vARMOR 9,9>SHOVES 5,8>OPERA 7,4vEITHER 5,6vFOOTY
2026-06-30: 1,3>FRAG 3,3vADMITS 3,7>TIGHT 6,6>EASY 9,5>MERGES 13,4>BAN 10,4vWE 1,6>SNIT
2026-07-01: 10,4>APLOMB 5,5>ANGLES 1,6>CHEFS
2026-07-02: 8,5>SLANTS 4,4>SIGMA 5,4vIDEAL 13,4>AND 1,7>FOETAL 2,6vGOOFY
2026-07-03: 2,4>GAWKED 1,5>GONE 6,3vDELTAS 5,7>NATIVE 10,4vBOXERS 8,5>GAOL
2026-07-04: 6,4>CHAPPY 11,5>ALBS 8,2vFOAMED 6,4vCLANGS 14,4>AD 3,6>ARCADE
2026-07-05: 10,3>ALERTS 10,3vAFTERS 12,2vLESION 5,5>SELECT 1,4>HYENA
2026-07-06: 1,3>STALLS 1,3vSEARED 6,4>OHS 8,4vSANG 8,5>ABORT 12,5vTHREAD 11,9>LAPIN
2026-07-07: 6,3>ADORNS 6,3vALDERS 1,5>STRAND 6,6>EMCEES 6,8>SHARPS 11,4>OVARY
2026-07-08: 9,2vCANDLE 8,3>CASTS 6,5>FANDOM 7,4vBANGLE 4,7>BAGGIE 2,8>STET 6,9>RESOWS 2,4vDANISH
2026-07-09: 7,5>UNBORN 3,4>REALM 12,4>ARTS 1,3>THO 2,5>HEMS
2026-07-10: 7,5>DOCTOR 11,4vFOAM 3,4>TIEPIN 13,4vASP 14,6vAVOW 1,5>GHAT 15,2vBORER
2026-07-11: 7,4>PWNED 10,3>MATINS 13,3vINMOST 10,6>COLORS 7,4vPARTED 3,9>BATED 3,4vCOBWEB 1,5>CLODS
2026-07-12: 10,3>BERTH 11,2vFELL 6,5>LENTIL 7,4vGENTLY 9,4vSTAGE 14,4>EH 8,8vYOB
2026-07-13: 1,6>SKIRTS 3,4vCOILED 3,4>COINED 8,4vDEPTH 8,9>SHADY
2026-07-14: 1,6>SHELVE 7,3vCANDLE 6,4>SAWFLY 11,3>BANNS 12,2>FOE
2026-07-15: 6,5>TWISTY 11,6>ADDER 14,2vAERIES 6,3vOXTAIL 5,3>POINTS 3,7>AVOIDS 3,4vPAEANS 1,5>SPA
2026-07-16: 8,6>BLASTS 6,7>SHE 4,6>CHI 13,5>IDS 4,3vELECTS 1,5>GALE
2026-07-17: 10,3>DRONED 7,2>FLEA 2,3>SILICA 5,3vILKS 14,2vBEGAT 1,4>COT
2026-07-18: 4,5>DELFT 2,6>ICON 8,4>INAPT 12,5>OWES 14,2vCONEYS 10,3vFAKE 2,4vGRIP 1,7vUH
2026-07-19: 3,5>ANTLER 7,5vEPIC 1,4>NTH 7,6>PEATY 6,8>ACTIVE 1,3vENROLL 10,5>AMNION 13,3vFAITHS
2026-07-20: 1,4>GRILLS 3,4vINNATE 6,4vSPLAYS 6,7>ANGLER 10,4vABSENT
2026-07-21: 1,5>TWINED 5,4vBESIDE 4,7>FICHES 8,3vNOSIER 8,5>SHODDY 10,4vHOP
2026-07-22: 7,5>NINTHS 12,4>AWNS 5,6>FEUD 8,7>SHAMED 10,4vATTAIN 8,9>ANNOYS 3,10>EXPERT 3,6vRINSE
2026-07-23: 1,5>BLAT 1,5>BLATS 1,2vPHOBIC 5,4>AGLOW 7,5>ONES 9,6>TOCSIN 12,7>ODOR
2026-07-24: 2,5>FROSTS 7,4>ADEPTS 9,4vEVOLVE 12,3>ALTO 15,3vOPENER 1,4>HI
2026-07-25: 5,5>ORCHID 9,4>MARRED 13,5>NOR 5,4vBOTNET
2026-07-26: 3,4>SCANTS 8,5>ORCS 2,3>MI 1,2>FA 11,5vSAP 11,6>ALTER
2026-07-27: 6,2vEARLS 4,3>SHARE 4,3vSWAYED 1,6>DORY 4,5>ALLAY 4,5>ALLAYS 8,5vYAP 8,7>PART 11,8>AMMO
2026-07-28: 1,4>DULLER 2,3vDUPERS 5,3>HEFTS 9,2>INPUT 13,3>ORB
2026-07-29: 1,5>SNARFS 6,4>ARCH 3,5vACE 9,5>ADD 11,4>ILL 3,7>EERIER 13,5>AFT
2026-07-30: 6,2vIAMB 5,3>LACY 8,4>AIL 1,6>VEGANS 2,5vDELUGE 10,2vDULY 11,5vORPHAN
2026-07-31: 7,5>NINTHS 4,6>THOU 12,4>ALL 14,5>AM 4,3vFOOTER 1,7>GORE
2026-08-01: 8,6>BANDIT 12,5>OARS 12,4vVOICES 5,7>ONLY 1,8>DRIER 3,4vHOGTIE 1,5>LOONIE
2026-08-02: 4,4>HUMPH 2,5>TWO 1,4>HI 9,4vSLOGS
2026-08-03: 11,5>IAMBS 8,6>ABETS 10,6vEGRET 4,5>ABBOT 1,6>ERST 1,2vFUGUES
2026-08-04: 10,5>GRIPER 7,6>CANOES 8,4vORALLY 4,8>DIRELY 5,6vFLIRT 4,4>HALLOW
2026-08-05: 3,4>GEWGAW 7,2vADAPT 8,6vASPEN 1,5>SPORE 4,9>BATHED
2026-08-06: 4,4>ARMORS 3,3>FLEET 5,3vERECT 9,5>ORDAIN 12,5vASLANT 8,8>AGLEAM 3,6>ACCESS 1,5>WET
2026-08-07: 8,6>MIRTH 5,5>HIYA 3,4>TROT 12,5>ERG 15,4vFOLIC 1,3>VIA
2026-08-08: 1,4>CIVETS 2,3vAIDS 6,3>ACIDS 6,5>HYMNAL 11,5vLORDLY
2026-08-09: 8,4>RHYMER 3,3>DOTAGE 6,2vHALF 7,5vARMY 7,7>MIDRIB 2,8>TOASTY 13,5>ELF
2026-08-10: 10,5>SMELTS 6,6>CHINO 8,3vINCITE 7,3>BISECT 5,8>ADIEUS 2,7>MEWL 3,6vFENDS
2026-08-11: 10,6>STREWN 10,4vBASSES 5,7>SWARDS 5,2vEXPELS 1,5>GLIDE 3,4vDINARS 7,6vCACTI
2026-08-12: 3,6>FORTY 7,7>ACCENT 12,6>ANTS 1,5>PRO 10,5vADEPTS
2026-08-13: 1,5>COMFY 2,4vDO 5,4>BRAG 8,5>OUTGO 11,6>ORDER 7,3>TAB 14,5vBEYOND
2026-08-14: 3,5>FLIRT 7,4>INTRO 11,4vOVULE 10,6>DUNKED 1,4>PHI
2026-08-15: 3,5>SHELLS 8,6>ORDURE 11,4vMOUTH 5,4vBEFITS 2,7>BEVIES 3,3vCASTER
2026-08-16: 1,5>TEMPTS 6,4>ARDOUR 9,3vSOCIAL 9,6>IDEALS 12,5vNAPPED 14,5>ID
2026-08-17: 9,6>SCULLS 14,5>IF 8,5>TI 12,4vNYLONS 4,4>CUSPID 5,2vDOURLY 1,7>EMPTY 1,3vCROWED
2026-08-18: 2,5>PARSON 1,6>GAS 7,4>EPIC 9,2vFAIL 3,4vDASHED 5,2>PURIFY 11,4vSHAMED 10,6>BANDIT
2026-08-19: 3,4>PAWN 1,5>PHI 3,6>NIMROD 7,5>DANGS 11,4>ALLY 14,5>EH
2026-08-20: 10,5>CRYPTS 11,4vARREST 7,8>ELFISH 7,4vAMPLER 5,5>OHM 2,6>GOTH 2,4vDIGIT 1,7vTACK
2026-08-21: 5,6>BATMEN 9,7>MOVER 1,7>BYWAY 4,7vANTI 1,7>BYWAYS 13,6>OCH
2026-08-22: 5,6>STYLED 1,7>CHINO 9,3vEXPELS 3,5vBLIMPS 10,8vOFT 9,3>EATING 7,10>HURTLE 12,7vGENE
2026-08-23: 2,4>DEMONS 5,2vATOLL 6,6vACNE 1,5>CON 4,6>FLAME 8,5>HOUSED
2026-08-24: 9,4>ABAFT 6,5>BROS 11,3vCANTER 13,5>OHM 1,6>BRIDGE 3,2vCOULIS
2026-08-25: 6,4>NAVIES 3,5>BESOT 1,6>STENO 11,3>ARMOR 9,2>TOPEES
2026-08-26: 6,6>STUNT 8,4vSOULS 10,5>ICED 12,4>RADS 3,8>DELVES 4,6vFOES 10,4vTITTER 1,6>FIEF 2,4vEMIR
2026-08-27: 8,3>UPSETS 11,3vENABLE 7,5>WITHAL 2,4>HONCHO 1,5>DEN 11,2>TAINT
2026-08-28: 11,4>GRUMP 11,4vGUSTO 6,6>KNOLLS 6,4vANKHS 13,2vACUMEN 5,8vIDS
2026-08-29: 6,6>PROTON 8,5>DATA 8,5vDOTCOM 11,4>WRING 13,2vICIER 3,8>EXOTIC 2,7>OBEY
2026-08-30: 5,5>TREBLE 10,4vREBIND 1,4>FATWA 10,6>BLOWER 7,4vDENIAL
2026-08-31: 10,4>LEMMAS 11,3vFESTAL 7,7>GOTTA 3,8>WEAPON 2,6>PEBBLE 1,5>CUR
2026-09-01: 11,5>GERMS 12,4vPENDS 7,8>PSHAWS 10,7>MODES 7,5vOKAPIS 4,5>MELODY 5,2vCOLEUS 1,4>FERAL 5,7>SPA
2026-09-02: 4,3>STRICT 7,2vBIPED 5,3vTHUMP 7,5>ERRANT 2,5>LULU 6,7vIDLE 3,9>DIALOG 3,4vFUELED 12,4>ARKS
2026-09-03: 11,3>DROLL 13,2vCONE 8,5>COFFEE 8,5vCALF 7,8vINS 4,6>TARTAR 1,5>MORAL 2,2vAGLOW
2026-09-04: 7,5>NORTH 5,6>SCORE 1,5>STYLI 9,7>CLIMES 14,3vANONS 13,5>LOG
2026-09-05: 1,4>BINGED 5,2vCREEP 5,6>PORTER 9,3vASTERN 5,3>RASCAL
2026-09-06: 8,5>CHINES 12,4>BAND 10,4vDIREST 6,7>ANKLES 1,6>SWIVEL 5,2vELIDE 2,4>HOLISM
2026-09-07: 10,4>ALTARS 5,5>HORNED 9,5vENERGY 1,6>SPUTA 5,4>AD
2026-09-08: 12,3vPAWN 11,4>BACON 7,7>CAPERS 8,5vCLAYEY 3,10>NOSILY 4,5vBISTRO 2,6>PAINT 14,3vBOSOMS 7,5>ICKY
2026-09-09: 7,5>ASCEND 7,5vANGLES 12,4>ATOP 10,3>RERAN 3,9>CAREEN
2026-09-10: 1,4>PRINT 3,5>FOILS 7,6>OGLE 10,5vBETRAY 10,9>ADORER
2026-09-11: 11,3vENCORE 6,3>SAMPLE 3,4>GIROS 12,6vHEM 4,3vAIDING 1,7>FLINT
2026-09-12: 2,3>RIGHTO 1,4>LET 7,2vBOLAS 6,5>GAUCHO 10,6>ARREST
2026-09-13: 10,6>BADDER 11,5vWANTON 14,3vISLETS 9,8>PITONS 7,10>LEMONY 7,5vLENTIL 2,7>SPLEEN 1,6>HI 5,4vMODEMS
2026-09-14: 12,4>CHIN 12,4vCHINOS 8,6>GRAVID 10,3vDOPA 7,7>FOE 10,8>AMOEBA 3,5>POLITE 4,4vNOTIFY 3,7>FIX
2026-09-15: 3,4>DRAINS 8,3>IDEM 10,2vFEND 1,5>SHOE 11,5vOPTIC 11,7>TWANG 13,4vDETAIL
2026-09-16: 2,3>DRAMS 6,3vSHELVE 1,4>DOES 6,8>ELATED 10,7>HAMPER 5,5>EEL 14,2vASSURE
2026-09-17: 8,7>BONDED 4,8>KRONER 12,8>HOBO 12,6>MANY 5,3vBURSAR 1,6>DRIEST
2026-09-18: 1,3>SHEDS 3,2vDEPTH 5,4>OAF 8,4vSTEWED 8,6>ENACT 12,7>OILY
2026-09-19: 1,4>CYST 4,3>IDS 6,4>OMITS 8,2vFAIRS 8,6>SALVOS 12,5>NUMB
2026-09-20: 1,5>HOBBY 4,6>EON 2,7>PHENOL 7,8>OATH 10,7>ENDEAR 13,4vAPIECE
2026-09-21: 1,5>ANGLER 1,5vACTORS 7,3vCASHEW 7,6>HORNET 5,7>FLEW 10,5vENVY
2026-09-22: 7,5>FIRSTS 6,4>DOT 1,3>DAHLIA 12,5vSUNNED 2,2vCABALS 10,7>CANERS
2026-09-23: 11,4>PINNY 12,3vMIND 8,6>SNOOD 10,5vCOWMEN 7,8>STYMIE 5,10>AIRMEN 5,5vPAYOLA 1,6>CAFTAN 5,5>PEG
2026-09-24: 5,5>DIMPLY 10,6>ERGS 1,6>DAMSON 2,5vBATTED 13,5>AIL
2026-09-25: 4,4>FEINTS 7,4vNIFTY 8,8vELK 4,6>CONFER 8,9>LIMBOS 12,6vPRIOR 11,7>CREEL 14,2vENGINE 13,5>MIC
2026-09-26: 5,6>CORTEX 10,7>ILIA 12,6vGIFTS 5,8>BONGOS 1,7>CARGO
2026-09-27: 8,4>SUNTAN 9,5>HOAX 13,3>OWN 10,4vNOOKS 7,7>DORKS 7,5vHID 3,6>PECTIN 4,2vCURLER
2026-09-28: 1,5>DEPORT 6,6>OGRESS 2,4>RUDE 11,7>OF 9,3vABSENT 6,3>ALWAYS 1,7>DENIER 9,9>STUPOR 14,7vAWRY
2026-09-29: 4,5>DAMPED 2,4>BOIL 8,5vENGAGE 8,8>ANODES 10,7vHOAX 3,2vOHO 1,2>TWO
2026-09-30: 10,5>MUTANT 11,4vOUTGO 7,7>GARAGE 8,3vWOMBAT 5,4>ROTOR 3,9>WORSTS 4,5vFLAGON
2026-10-01: 8,4>THEFT 12,5>ALGA 15,5vAKIMBO 4,5>FELLA 5,3vHEEDS
2026-10-02: 10,4>TAMPON 6,5>KRONA 14,4vOCH 8,3vGROTTO 4,8>ORISON 5,6vPURLS
2026-10-03: 10,3>DRYERS 11,2vARIGHT 6,6>FAMISH 9,4vCHILLS 4,7>CRAW
2026-10-04: 6,5>BATHER 5,6>BET 10,4>HOLS 13,3>AIL 6,5vBEAKER 2,8>SMIRKS
2026-10-05: 3,5>DOTAGE 8,4vNEGATE 5,7>CHEAPO 10,6vCONCH 6,5vASHORE 4,2vCOLOR 1,2>SPEC
2026-10-06: 1,4>SCAMP 3,4vARTIST 1,6>ENTOMB 7,5vTSAR 7,5>TAFFY 11,3vSTYLI 11,6>LORDS
2026-10-07: 6,4>UMBELS 1,5>CRANES 9,5>MOONS 13,4>ALB
2026-10-08: 6,5>DUNNER 10,6>MEMOS 7,3vACUTER 11,4>ARTSY 4,8>AMERCE 4,3vBANANA 3,6>BAD
2026-10-09: 8,5>IMPEND 3,6>DOLMEN 13,4>APT 4,5vBOTHER
2026-10-10: 13,4>ALL 8,5>ENVOYS 4,4>ENIGMA 2,3>XEROX 1,5>SNAG
2026-10-11: 1,6>PSST 1,4vAMPLER 1,8>ELATES 5,7>WINCE 9,6>BLOTTO 11,4vGROWL 11,8>LIMIT
2026-10-12: 9,5>ADRIFT 6,6>CLOT 14,6>ON 4,4>DEMISE 1,5>APRON 1,5vAGEIST
2026-10-13: 3,6>BONDED 7,5>BAIT 4,5vWOVEN 10,4>ARABLE 12,4vALPHAS 3,8>FELON 11,8>PANTS
2026-10-14: 3,5>PANTS 7,6>OMEN 10,5>ALMOST 1,6>PHI 13,2vENROLL
2026-10-15: 2,4>MORROW 6,5>REVS 3,2vICONIC 9,6>OGLED 11,2vGENTLY 7,3>OPINED 1,3>REC
2026-10-16: 4,5>STINTS 9,6>ODORS 6,4vCILIA 1,4>THRU 11,4vAWOKEN 10,4>PALISH
2026-10-17: 7,5>CHASMS 9,5vACUITY 12,4>AIDS 6,8>TARIFF 6,6vNOTES 1,6>ASTERN 1,5vDASHER
2026-10-18: 10,6>TENTHS 6,5>FELLA 11,3vASSET 2,4>HYDRO 1,5>NAE 7,5vEFFACE
2026-10-19: 3,6>INSTAR 1,7>IDS 7,7>HEALED 11,5vANEMIC 10,5>LAPDOG 1,3vHOBBIT
2026-10-20: 2,5>DENTS 6,4>IRK 8,4vKVETCH 6,4>IRKED 1,4>HI 6,7>OUTLAW 10,6>PONDER
2026-10-21: 12,3>GHAT 14,3vABEAM 10,4>EGO 11,4vGOATS 8,6>SKUA 4,7>BINGO 5,4vBEGINS
2026-10-22: 2,6>COMFIT 6,5>HIRES 10,4>ANTS 12,3>AUNT 6,4vCHIEFS 10,6>PIGGED 1,9>BEFITS 1,7vBIBS
2026-10-23: 1,5>ABLEST 1,5vARISEN 6,6>ADOPTS 8,3vAFFORD 4,3>AORTA 10,6vTHRU 9,9>NUTTED
2026-10-24: 11,5>ANGST 8,4>FARM 6,5>FOAM 3,4>DELI 1,3>SHIM
2026-10-25: 5,4vDIMPLE 5,6>MACING 9,3vLIMNED 8,4>LILACS 13,3vASHES 11,7>GASPS 1,9>AMULET 3,6vFLOUT
2026-10-26: 1,6>GENDER 5,7>NERD 6,5>OPTIC 6,5>OPTICS 11,4>APISH 13,2vCOIFS 9,2vFRUITY
2026-10-27: 6,5>SHARDS 11,4>ARSON 5,6>COAT 6,5vSOCIAL 4,9>HOAXED 2,4>PITTA 1,5>VINO
2026-10-28: 1,6>CRINGE 6,7>MACRON 11,8>OVALS 3,4vAMINO 7,9>COURT 13,7vCALM 1,5vACUITY 9,2vBETTOR 6,5vHEMP
2026-10-29: 7,4>CLEWED 11,5>ROLES 7,4vCHORAL 4,7>SKIRT 9,2vADEPTS 14,5vENTRAP 1,6>NEVI
2026-10-30: 11,5>LOATH 11,6>AND 6,7>INTENT 9,4vHOVELS 1,8>OILMAN
2026-10-31: 10,5>MARTYR 7,4>GLOAT 3,5>RECTO 7,6>DIG 8,6vILIA 3,3vAFRESH
2026-11-01: 10,4>LAPINS 11,2vLEAVEN 6,2>SCRAWL 9,2vAH 6,2vSLURRY 4,4>GOUTY 4,4vGINS 3,5>CIRRI 3,7vIDLY
2026-11-02: 1,4>DANDY 5,5>ANTHER 2,4vASSIGN 10,5vRAM 10,6>AMBIT 13,2vMYOPIC 12,4>DOLT
2026-11-03: 4,4>TRILLS 9,5>OHMS 12,6>ONYX 3,5>DIE 3,5vDAD 2,6vHANGS
2026-11-04: 2,5>ENROLL 5,6>ROAN 2,4vPESKY 9,2vADVISE 9,7>EARNER
2026-11-05: 10,5>PLANTS 6,6>SEPTA 7,5vHEIGHT 4,9>MAYHEM 5,7vSLAT
2026-11-06: 1,5>SVELTE 6,4>RENDS 10,3>ADS 12,3vSELDOM 10,7>ABORTS
2026-11-07: 3,5>BRANCH 1,6>LYE 8,6>ASSIGN 5,5vAFLAME 10,6vSPRAT
2026-11-08: 9,6>WILDS 13,5>ACT 15,5vTRUANT 4,7>INSANE 4,5vTRIO 1,5>CANTO 2,5vAFIELD
2026-11-09: 1,5>ASCOT 4,6>HARMS 1,2vLOCALE 8,5>ANENT 12,6>OPTS
2026-11-10: 2,4>SHAD 4,5>TOGA 7,6>MIFF 10,5>IRE 12,5vEXTRA 1,3>BIO
2026-11-11: 4,4>DRAGGY 9,5>APTEST 6,4vABS 12,4>RAIN 1,6>ACCESS 1,4vGOALIE
2026-11-12: 1,3>SPLIT 4,4>NODDLE 9,5>MANED 12,4>BIND
2026-11-13: 2,5>CHIMP 4,6>SEINE 8,5>BESTS 12,6>ODDS 4,4vRISING 1,9>LUNGES 1,6vHAILS
2026-11-14: 11,4>BOTCH 12,4vONSETS 7,5>TAXMEN 2,6>CINEMA 2,6vCOPRA 5,5vDEIST 1,10>FAWN
2026-11-15: 6,6>MARTYR 7,4vUSABLE 5,4>FLU 5,3vOFT 12,3vPANSY 3,8>HURTLE 10,4>YEARNS
2026-11-16: 9,5>CHEST 13,4>ILL 9,3vFACT 5,7>COMPS 15,2vWILDLY 5,4>LANDAU 1,5>BARYON 2,3vABASES
2026-11-17: 1,4>CLANGS 3,4vALERTS 3,7>RAMMED 8,6>ACTORS 9,2vFRANC 8,4>LAVAGE 13,3vBEASTS
2026-11-18: 11,5>WALLY 8,6>TWEET 4,5>CIRCA 5,5vISOMER 8,4>PYRE 1,7>NONCOM 2,5vAVOIDS
2026-11-19: 8,4>SPROG 11,5>ROSIN 14,3vANIMUS 9,8>TOTALS 6,7>IDEA 3,6>COSH 4,4vEVOLVE 1,4>PWNED
2026-11-20: 9,4>OPTING 5,5>MOTIF 3,4>SCAD 1,3>GNU 12,5>DOOR 7,5vTHEN
2026-11-21: 5,6>LITERS 10,7>ONLINE 12,4vSMELLY 5,2vLITTLE 2,3>POLIO 1,5>TRAIT
2026-11-22: 10,4>SAWFLY 8,5>CLOD 8,5vCLERIC 4,7>DEAFEN 5,5vENEMAS 1,5>WHALE 5,9>AMNION
2026-11-23: 13,3>OPT 13,3vOCCUR 10,6>ROGUE 5,5>PURPLE 2,6>ULNA 2,4vSHUNTS
2026-11-24: 1,4>FRUGAL 6,5>ACHING 9,4vKICK 3,3vPUMA 9,6>COOL 11,4>ABBES 5,2vPLACID
2026-11-25: 3,6>BENDS 7,7>ONYXES 1,7>SHE 11,5vDIETED
2026-11-26: 8,4>MATINS 4,5>GENRE 6,4vUNFIT 12,3>OIKS 7,7vDIRK
2026-11-27: 10,5>TRAMPS 12,5vAMERCE 7,4>MYNA 7,4vMULTI 3,7>PRONTO 3,5vDIPPED 1,6>CRIES
2026-11-28: 3,7>MATCH 7,6>ADEPT 11,5>ANTIS 1,6>BRA 14,4vAIDING 9,3vACHENE
2026-11-29: 11,4>CHEEP 13,4vEXERT 8,6>FOOTIE 9,4vCHOLER 4,7>SPINAL 1,8>INROAD
2026-11-30: 8,4>BRIM 10,5>SERAPH 4,5>MANSE 1,6>HYPES 13,5vAHCHOO
2026-12-01: 7,5>SNAPPY 3,4>SARNIE 12,6>EDDY 1,3>PHI
2026-12-02: 10,4>SHIMS 12,3>HAIR 11,4vHEMPEN 8,5>SLOE 8,3vDUSTS 3,7>DENIMS 5,5vNINETY 4,6>WIT
2026-12-03: 4,3>ULTIMO 4,3vULNA 9,2vWORLD 3,5vOFFICE 9,7>SCRUB 2,8>KIMONO 11,8>EMERY
2026-12-04: 2,6>BANDED 6,5>MANTAS 10,6>NOW 3,5vDAFFY 11,5vSOPS
2026-12-05: 9,5>DAINTY 11,3vCRIPES 7,7>ANTLER 10,4>FRO 2,8>FALCON 3,4vAERIAL 14,4>BY 3,4>ADULTS 7,2vBATH
2026-12-06: 8,5>MOLTER 9,4vNOBLY 13,4>EX 5,7>SPILL 14,3>AD 2,6>MESA 1,7>LAX
2026-12-07: 1,5>SPEND 5,6>OMIT 7,5vRIFFS 7,8>FOUNDS 12,7>AWNS
2026-12-08: 9,6>BRINGS 5,7>STAVE 7,5vDIADEM 3,5>STOOD 5,2vDEMONS 14,3vBEASTS 1,6>BRO
2026-12-09: 4,6>NIMBLY 9,5>BATON 10,4>PAGED 1,7>ECRU 1,2vEVOLVE 11,3>RAPID
2026-12-10: 10,5>INSTAR 10,5vINLETS 5,7>SNIVEL 3,8>TROUT 3,5vSCOTCH
2026-12-11: 5,5>PLATY 9,6>OPTS 12,3vDEISM 6,5vLOBBY 1,7>ADSORB 4,6vDOGES
2026-12-12: 4,4>GARGLE 1,5>INTO 1,5vIVIES 10,2vBASELY 9,3>HATERS 10,6>LORDLY
2026-12-13: 4,5>COMERS 5,4vFONDUE 9,4>INTROS 13,5>ROW 2,8>LIEU 2,4vGARGLE 1,6>ORC
2026-12-14: 1,4>CHOMP 5,5>ILL 3,3vMOVED 7,6>ADMINS 10,4vBAIRNS
2026-12-15: 10,5>LEMONY 7,6>PHLOX 7,5vOPTS 3,7>EGRET 3,5vCHESTS 5,5vCORGI
2026-12-16: 6,4>ESCROW 10,5>NEWLY 1,3>DAFTLY 2,3vACTING 14,6>AD
2026-12-17: 10,6>BELLOW 6,7>DINKER 8,3vTECHNO 5,3>KNOTTY 5,3vKIND 4,6vART 3,6vBEACH
2026-12-18: 10,3>SHIRTS 6,4>LARGO 12,2vNIMBUS 4,5>FLAME 1,4>TRIO
2026-12-19: 3,5>DRIPPY 1,6>FRO 8,6>AXIAL 11,3vINFANT 7,3>KARMIC 9,2vART
2026-12-20: 10,5>DIGITS 8,4>FLAP 8,4vFROCK 4,5>PRIOR 6,3vARIGHT 2,3>EXTRAS 2,3vENLIST 1,6>BIN
2026-12-21: 9,6>DRESS 7,5>BRA 12,7>OOPS 2,6>TRIFLE 4,5vBINNED 9,4vGADGET 9,4>GULPER 1,5>HA
2026-12-22: 9,4>LAMENT 5,5>DOBRO 6,5vONYXES 12,3>RAIL 3,9>EFFECT
2026-12-23: 3,3>FLUENT 5,2vPUTSCH 1,4>PEA 5,7>HERD 5,7>HERDED 9,4vCARER 9,4>CHOMPS 12,4vMANLY 13,8vELM
2026-12-24: 6,6>FLUTED 10,5>WIGLET 14,4vFEUDAL 4,5>BRO 1,6>MEME 2,2vPULLET
2026-12-25: 10,4>STRAND 13,2vELAN 8,3>SPA 8,3vSCORN 7,7vOPED 2,8>HOLDUP 3,4vACTION
2026-12-26: 3,4>SINGLY 1,3>CHAT 8,5>ADS 1,3vCALMED 1,7>EARWIG 9,5vDAMPER 8,7>AMIDES 12,2vDEPUTE
2026-12-27: 3,5>DOGLEG 4,6>ROAM 1,4>PLATE 7,7>SABERS 10,6>READS 14,5>AH
2026-12-28: 2,6>DAMSEL 6,7>HOOTER 11,4vCITRON 10,5>WINDER 14,5vENAMOR 1,5>MI
2026-12-29: 1,3>PLASMA 6,4>DOTTED 3,3vARMPIT 9,4vTHRIVE 6,7>FILING
2026-12-30: 5,4>PAUNCH 7,3vDUPERS 10,5>ENROL 13,6>FAD 6,8vICY
2026-12-31: 1,2>BYROAD 1,2vBELIED 6,3>OF 7,3vFRENCH 7,6>NONFAT 11,5>TINNY
2027-01-01: 10,6>KETTLE 15,4vEVERY 11,3vCAMEO 9,3>PACING 9,4>AHA 5,5>DITTY 6,2vVEXING
2027-01-02: 1,6>SHADS 3,5>HAILED 8,4>ANNEX 11,3>BOSSY
2027-01-03: 5,6>INTERN 9,5>EAST 12,6>ABLY 5,4vARIGHT
2027-01-04: 1,5>STERNS 6,4>IMPURE 9,3vBURPED 9,7>EXISTS
2027-01-05: 4,4>DARN 1,3>CORAL 2,2vHOMELY 6,4vROTUND 6,8>NANNY 8,5vKOAN 8,6>OCTET 11,5>BADGE 15,4vPERUKE
2027-01-06: 8,4>PONDS 12,3>URNS 4,5>EXTRA 4,2vALLEYS 1,3>TITLED
2027-01-07: 2,5>MELTS 1,4>HEM 6,4>INBORN 9,3>TEAKS 13,4>OPT
2027-01-08: 2,4>FRILLS 7,3>ANTHEM 12,4>ARTY 1,3>DIET
2027-01-09: 1,5>CERTS 5,4>UNSTOP 9,3vHOLDS 5,7>AGEIST 10,8>AGO 12,5vBEBOP
2027-01-10: 1,6>CRANKS 6,7>OWNED 10,6>AGHAST 3,3vCHEATS 13,5vFAINTS
2027-01-11: 11,5>FROG 10,4>TIE 9,6>EMS 4,5>BETTOR 5,4vCERVIX 14,3vLOGY 3,8>ACIDLY 15,5vSOUGHT
2027-01-12: 7,5>RIDDLE 11,4vALERTS 8,4vVIGOUR 5,7>SPROG 5,2vBATHOS 1,4>PLANT 3,4vANORAK 13,5vSETTLE
2027-01-13: 11,5>MIDDY 6,6>HOMBRE 4,5>SLED 1,6>LILO 2,4vRUINS
2027-01-14: 1,3>UNCUT 1,3vUS 5,4>ARTY 8,5>ORANGE 12,6>ORAL 14,6vABET
2027-01-15: 4,7>THRONE 9,3vALGAE 9,3>ADRIFT 12,3vILLS 1,8>ERGO 12,4>LAID
2027-01-16: 4,5>MANFUL 9,6>ALBS 1,4>DATUM 12,6vSEDGY 2,4vACORNS
2027-01-17: 8,5>GRAFT 12,4>ARMY 10,5vAGAR 5,7>SENORA 3,6>SHAY 1,7>TWO
2027-01-18: 7,4>COEDS 11,3>ANGRY 7,4vCASTES 2,6>WHELPS 1,5>SOAR
2027-01-19: 5,5>FIRSTS 10,4>ILL 12,5>ARCH 5,5vFALTER 1,9>AWOKE
2027-01-20: 5,4>SCHWAS 9,3vCALYX 3,3>POI 3,3vPACK 8,6>PYLONS 13,5>APP 1,6>ASKING 1,5vMARACA
2027-01-21: 4,3>INDITE 1,4>SLAT 7,2vDIADEM 5,7>COMMIE 10,5vBLEACH
2027-01-22: 1,5>POLKA 5,5vABBOTS 2,3vALOE 1,8>FATHOM 1,5>POLKAS 5,7>BEDIMS 10,6>INNER 13,4vWIELDS 8,4vRARITY
2027-01-23: 3,5>IMPUGN 6,3vCOUNTY 1,4>BAH 8,6>ORALLY 13,7>OPS 10,4vINANER
2027-01-24: 1,6>CLANGS 6,5>UNMET 9,6>HALT 12,5>INNS
2027-01-25: 6,5>STRICT 11,6>OGLER 9,3vHEISTS 14,4vABET 6,3>MAYHEM 2,6>CELLO 3,2vAIRMEN
2027-01-26: 3,5>DERMIS 7,4>HAGS 10,5>ORMOLU 12,6>ERAS 3,3vADDERS
2027-01-27: 3,5>UMBELS 3,4vHUSKER 1,4>ACHE 8,2vROASTS 1,3vNATIVE 7,3>BOWELS 9,7vOFT
2027-01-28: 1,7>SHARD 5,6>INCH 8,5>EELS 11,4>ACORN 13,3vMOLTER
2027-01-29: 1,4>GLARES 6,3>IMPEL 9,4>NONFAT 13,3>FAR
2027-01-30: 1,4>THINGY 6,5>ANKHS 10,6>OCH 12,5>AGED 14,4vDEMON
2027-01-31: 1,4>SCRIPT 4,4vIDS 3,6>ASHRAM 8,5>UNCOOL 12,2vEXTOLS 11,6>FLAKY
2027-02-01: 10,2>DENTIN 11,2vELF 10,4vOBESE 7,7>CRISP 7,4>RIPOFF 9,8>DEACON 5,9>CODAS 6,8vBOA
2027-02-02: 8,6>DISMAL 12,7>DOLT 4,5>HENNA 1,4>BRIER
2027-02-03: 13,5>EBB 9,4>AGLOW 9,3vCADETS 4,8>AVERTS 6,5vABLEST 2,5>AIRMAN
2027-02-04: 2,4>SUNDRY 7,5>ALARM 11,4>EARLS 1,5>POP
2027-02-05: 11,6>FOGGY 12,5vNOTATE 7,5>PARSON 8,4vEARWAX 4,7>SHREW 1,6>ALGA 1,4vFOAMED
2027-02-06: 6,5>GAWPS 7,3vBEAN 10,4>AIRILY 6,5vGEYSER 2,6>PLATEN 1,7>HI 6,8>SLEDGE 11,6vRHEA
2027-02-07: 7,4>ADDERS 3,5>GYROS 12,5>OVAL 3,4vAGENTS 14,5vADORED
2027-02-08: 9,5>ANTHER 4,4>INGEST 13,4vLEGMAN 1,5>ACTS 1,5vAXIOM 11,8>ALARM
2027-02-09: 6,6>FAULT 10,5>ICIER 12,4vDIMWIT 5,7>GASP 9,8>AIDING 14,5vREIGNS 3,8>ADO 3,6vCRAM 2,6>ICY
2027-02-10: 7,6>GHATS 11,5>ALERT 13,2vADHERE 4,7>MEMO 5,5>ODE 5,4vHOLEY
2027-02-11: 3,5>SLURPS 1,6>SNOOP 5,7>SEAMEN 10,6>EH 11,2vBOUGH 10,4>FUSEES
2027-02-12: 1,4>GNARLS 3,2vALARM 2,2>CALVES 2,6>SMARMY 7,7>AMBLED 11,6>WIST 14,5>IF
2027-02-13: 7,5>FIDGET 11,4>RAVEL 3,4>FORGOT 5,3vWRENCH
2027-02-14: 9,6>INRUSH 6,7>DAWN 3,6>LIRA 4,3vROBINS 13,3vGUESTS
2027-02-15: 7,4>DROWNS 12,3vISLE 3,5>LENTO 5,4vANTICS 9,2vADORES 3,9>MUSCLE 12,5>LAGS
2027-02-16: 10,6>SPRAYS 7,5>FETA 8,2vMETEOR 5,3>CAGED 10,4>MIMICS 4,7>IMPART 5,3vCLAMMY 1,4>ETHYL 1,3vMEDUSA
2027-02-17: 10,5>FLAMER 5,4>PEDALO 8,2vGLANCE 5,7>ATTEND 5,4vPALATE 1,9>BRIDE
2027-02-18: 1,5>TENONS 6,4>ANYHOW 11,5>EXULT 13,5vUSERS
2027-02-19: 9,3>CRESTS 11,2vTECHNO 7,5>SLOTH 8,4vCLONE 3,8>APOGEE 4,5vGASP 1,6>PLEA 14,4>OH
2027-02-20: 2,3>SPADIX 4,2vEAR 7,4>ITSELF 10,3vBEGONE 1,4>ROAR 7,8>DOPEY
2027-02-21: 11,4>GLOSS 7,5>PINTO 4,6>MYNA 1,5>COKE 2,4vBOUGHT 6,7>ORNATE
2027-02-22: 5,5>CONFER 9,4>ROACH 13,3>ALB 10,3vCORNEA 5,7>APOGEE 9,8>MANTIS 5,4vOCTANE 2,4>EXPO 1,3>FRO
2027-02-23: 4,5>ANTSY 8,6>ENLIST 1,6>DHOW 11,7>FOALS
2027-02-24: 8,5>INFANT 8,6>TOAD 3,4>CAMELS 3,4vCLAIM 1,7>SKID 5,2vWOMAN 14,5vSPA 1,5>OILMAN 12,7>DEAN
2027-02-25: 1,6>HARPS 5,5>AM 6,4>EXERTS 11,5>OLIVE 15,5vEXCITE
2027-02-26: 2,4>ALMOST 7,3>INCHES 11,2vCERTS 5,4vORGANS 9,3vCITRON 3,4vLAIRS 7,7>GLOW 1,6>LEI
2027-02-27: 6,4>ACHY 6,4vADRIFT 8,5>EON 10,6>ORBITS 3,7>MOTIF 13,5vTICKET 4,5vBIOPSY
2027-02-28: 2,5>MORPHS 1,6>PAH 7,6>OPAL 9,5vDAMMED 5,9>BLOWER
2027-03-01: 3,4>STATIC 5,5>MAS 6,4vTALC 1,5>BIO 9,4vSCREE 9,6>REDACT 15,4vVISUAL
2027-03-02: 3,7>OCTET 1,6>DEN 7,8>ALLURE 11,3vHIPPER 7,4>NITWIT 4,5>ALOUD 11,3>HINDS
2027-03-03: 6,4>DELFT 2,5>MATRON 1,4>SAT 7,6>DISOWN 2,3>REV 13,6vSCARE
2027-03-04: 10,3>UNSTOP 6,4>BOTCH 2,5>PERTER 1,6>CANE
2027-03-05: 8,4>INSTEP 3,5>ABRUPT 12,3vDECKED 6,4vGUEST 1,7>COMETS 11,7>HELOT 14,2vCASH
2027-03-06: 1,3>FLU 3,4>PANGS 7,5>OBLONG 10,4vFORGER 5,8>DEMISE
2027-03-07: 10,4>STITCH 8,3>SPA 7,2>FA 6,4>DUH 4,5>EGOS 4,5vENCODE 1,10>ACNE
2027-03-08: 10,4>SYSTEM 14,3vGEISHA 7,3>HORA 2,2>TRUDGE 4,2vUNTO 1,4>PHAT
2027-03-09: 9,6>SHANDY 5,5>TRIVIA 7,2vNOTION 2,7>COUSIN 14,7>EM 2,4vENACTS 1,9>TSARS
2027-03-10: 11,5>DOLTS 12,3vEPOXY 7,7>CHATTY 9,4vDECAFS 4,5>DINGLE 1,6>ARGON 1,2vDISTAL
2027-03-11: 10,5>BASELY 6,6>GASHED 2,7>PANTOS 1,8>DAM
2027-03-12: 1,5>DRESS 5,4>IREFUL 7,2vACED 9,5>MOWING 12,5vINFRA 8,9>PURDAH
2027-03-13: 12,5>DOLT 13,4vHOSTED 8,8>HOARSE 3,7>BOTTLE 5,2vADDICT 2,5>GRAINY 1,6>LOO
2027-03-14: 4,4>AWNING 9,3vAGGRO 4,4vAMPERE 7,3vLITTER 1,6>PLOPS 9,6>RATTAN 13,5>LIP
2027-03-15: 10,4>ORGANS 5,5>GALOSH 6,4vBALDER 6,7>DOGS 13,4vAMOUR 5,8vWEN
2027-03-16: 5,5>FRIGHT 10,4>APPEND 7,4vRIOTED 4,6>FA 2,8>BOODLE 2,5vALIBI 1,5>BAG
2027-03-17: 6,4>THY 8,5>EARBUD 6,4vTITTLE 12,6>POND 2,9>FILLET 4,5vEVILLY
2027-03-18: 4,5>CADGER 9,6>END 5,4vHAIRDO 11,5vADEPTS 2,7>BURR 3,6vLURE
2027-03-19: 10,5>WIDTHS 5,4>RETINA 6,3>HATER 7,2vRATBAG 3,6>BROGAN 1,7>GUY
2027-03-20: 10,5>PSALMS 12,5vACORNS 7,6>DELI 8,3vENMESH 6,4>FONT 6,2vHAFT 5,5vINLAY 5,8>ANYHOW
2027-03-21: 2,4>WICKET 6,3>HAGGIS 10,2vAIRMEN 1,5>LED 9,7vEDIT
2027-03-22: 1,6>LIGHTS 6,5>INFERS 11,4>ABAFT 9,3vBEEPER 13,2vDEARS
2027-03-23: 6,6>CHEERS 9,4vDYED 6,2vGLITCH 2,5>DWELT 1,6>ROE 4,4vRESEW
2027-03-24: 2,6>SCARPS 7,7>OGLES 4,5vBARKER 1,5>FA 10,6>WIMPS 13,7>ION
2027-03-25: 1,4>GIRLY 2,4vIRE 1,6vHIGH 5,3>MULTI 9,2vBIKED 6,2vMU 9,4>KNURL 11,2vTHUNK 11,6>KEPIS
2027-03-26: 10,6>SPLATS 13,5vPAINTS 8,9>CARROT 8,5vLYRIC 3,6>LUXURY 6,3vSHOUTS
2027-03-27: 4,4>BALD 1,5>DUTY 2,4vAUTO 7,3vODDS 5,3vPA 7,5>DINGED 11,4vCERISE 10,7>WISELY
2027-03-28: 10,6>CARNY 11,5vCARDER 13,5>IMP 6,9>LOATHE 6,5vDEADLY 5,5>ADORN 3,7>DILATE
2027-03-29: 7,4>STRODE 12,5>NAGS 12,2vSCENIC 10,4vOODLES 5,8>GAMETE 6,6vBRAWN
2027-03-30: 6,6>DINKY 10,5>MOTHER 3,7>TYRO 14,2vCAMELS 11,2vDEMO 3,4vDEFTLY
2027-03-31: 1,5>WARMS 2,4vBAIRN 1,7>TRUNKS 6,6>ITCHY 10,7>ELDER 13,6vLEFTY
2027-04-01: 12,5>SPRY 10,4>SKA 10,3vOSPREY 5,7>STANCE 6,4vSMITHS 2,5>GENOME 1,6>YO
2027-04-02: 7,5>BEHOLD 10,3vBROODS 12,4>INTO 15,3vTORRID 5,8>ASCOTS 6,6vMISDO 1,6>INFORM 1,4vPAINTS 4,2vOCELOT
2027-04-03: 4,3>NETTLE 9,4>RHO 1,4>DADO 2,3vPARIAH 1,7>TATAMI 6,8>THEME 11,6vPOSIT 11,7>OPTIC
2027-04-04: 6,6>ACCENT 1,7>SMELTS 11,5>ALKYD 9,4vCLEATS
2027-04-05: 1,6>GALLON 2,4vABAFT 6,5>ADDS 8,2vPURDAH 8,7>HOUND 12,8>OLES 14,3vERMINE 13,6>KIN 9,5vSHOOTS
2027-04-06: 1,6>DARKLY 6,7>ASHES 9,6vHELIX 9,9>IBEX 11,8>BEGAN 14,4vSPUTA
2027-04-07: 1,3>STRATA 6,4>DRESSY 4,3vALPHA 8,2vAWEIGH 8,6>GOPHER 12,5>BELL
2027-04-08: 7,6>DRYS 10,5>AFFIX 13,4>MOP 3,5>SORTIE 1,6>DRONE
2027-04-09: 1,6>CORNY 5,7>ERGOT 9,6>INSIST 12,3vANOINT 10,8>MITERS 3,5vCRYPT
2027-04-10: 1,4>DRY 3,5>ORNERY 8,6>ONLY 11,7>ONSET 14,2vABLATE
2027-04-11: 10,5>FLORAL 11,6>ONE 11,4vSLOSH 6,7>DORIES 3,6>HALAL 1,5>PRO 9,6vHIKES 4,5vPALLET
2027-04-12: 1,3>LEXER 4,2vFEAT 6,2vASCOT 6,5>OCH 8,4>EGGS 11,4vSHREW 11,7>ENACT 13,6vFAUNA
2027-04-13: 8,7>FASTED 13,6>ALT 8,4vDRIFTS 3,4>BOGGED 4,4vOTTERS 7,2vUSE
2027-04-14: 10,5>OVERLY 5,6>CANKER 6,6vACIDS 2,8>BEDSIT 3,4vLINNET 1,5>CHIC 9,6vEM
2027-04-15: 1,4>FRONTS 3,2vATONES 6,5>OBLIGE 8,4vALDER 11,3vDREADS 9,8vEMS
2027-04-16: 7,4>FALLS 8,4vANIONS 8,7>OSPREY 12,5vTWEED 4,5>HOGAN 5,4vTODDY 1,7>SNOOD 3,6vHOAX
2027-04-17: 1,5>STARTS 6,4>URGE 9,3>BALDS 13,4>OFT
2027-04-18: 9,5>PRANCE 12,4vANGST 5,6>STYLI 7,2vBONNY 5,4>CANT 5,6vSPRIG 1,9>AFFAIR
2027-04-19: 4,5>PIGLET 9,6>AFT 5,5vIMPOSE 2,6>SHIM 9,5vTAFFY 2,4vDESKS
2027-04-20: 7,6>HARKS 3,5>PRESET 1,4>BLUER 11,5>AID 12,4>MIEN
2027-04-21: 1,5>SPRIGS 6,6>OCKER 4,4vFITFUL 9,3vBEHEST 1,5vSTUCCO 7,9>AISLE 11,8>BAKE
2027-04-22: 1,4>COVERT 1,4vCUTELY 6,3>ACTUAL 11,3vLONGER 10,7>HEFTY 7,5>GLEANS 8,3vTILTS 13,8>OAF
2027-04-23: 8,3>CHIMPS 9,2vSHREWD 5,5>BRACE 13,2>ION 2,6>SPLEEN 2,5vASTRAY
2027-04-24: 10,4>EXULTS 5,5>ANTLER 12,3vGUTTER 1,6>PLAID 2,5vFLAN
2027-04-25: 8,7>UNLESS 5,6>CLAN 7,5vFA 5,3vPONCHO 1,4>BINGO 12,5vGUSTY
2027-04-26: 3,4>ANGST 3,4vARTFUL 2,8>CURLEW 7,9>EXPATS 10,5vDOLLAR 8,5>WADI 9,6>DOTH
2027-04-27: 5,6>GRAVEN 9,5>WORN 7,5vGARCON 12,6>ULNA 14,2vCAIRN 13,3>DAM 1,7>STENO
2027-04-28: 1,3>TWICE 5,4>MADAME 8,5>SARGES 3,2vPINATA 6,4vABBE 12,3vEVENTS
2027-04-29: 6,5>IMPS 1,6>BEFOGS 9,4>ANIONS 2,4vBEECH 12,3vGOOF 11,6vINERT
2027-04-30: 5,4>SCROD 2,3>DELI 9,5>OVA 11,3vREARM 3,2vFEIGN 12,7vEXPO 2,6vEMPTY
2027-05-01: 1,6>LEPTON 6,5>AFTER 8,4>AMONG 12,5>OARS 2,4vANEMIC
2027-05-02: 10,4>BASKS 11,3vBATCH 11,6>COLIC 7,7>DOUGH 3,6>PENMAN 1,7>SWAM
2027-05-03: 3,5vALMOND 1,5>SCAMP 2,8>BOGEYS 3,10>DETACH 7,7>UPTOWN 10,5vALOHAS 10,5>ADEPTS
2027-05-04: 1,6>SCRIM 6,4vCOSTS 6,7>TOWHEE 12,3vATOMS 8,3>OMEGAS 9,5>ACHOO 2,4>LEGACY 10,3vETCHES
2027-05-05: 4,6>AGGRO 8,7>HYMNAL 4,5vCADRES 12,3vALOHAS 1,8>HORRID
2027-05-06: 3,5>STANDS 5,4vBATCH 8,6>ODDITY 3,5vSMARTY 11,2vCORGIS 11,5>GABBY
2027-05-07: 1,5>NTH 3,4>OPS 3,6>OARING 8,7>OMIT 10,8>FABRIC 14,5vAILING
2027-05-08: 3,5>NIMROD 1,4>TROT 7,4>LINDEN 11,4vEGOIST 10,6>BOWELS
2027-05-09: 6,6>PYRES 9,5>BURKA 2,7>LEMMA 1,8>BOX 9,5>BURKAS 13,4>FIR
2027-05-10: 3,5>ANSWER 7,3vAGEIST 5,7>ASSENT 10,6>APTLY 3,3vDEAF 14,7>AD 2,6vOFTEN
2027-05-11: 10,6>INWARD 6,7>DRAFT 8,6vBABES 5,6>HI 4,5>COLT 4,2vTALC 1,2>CENT
2027-05-12: 7,5>RECENT 4,4>LILO 5,2vWRIGHT 12,4>ABLY 10,4vTEACUP 1,6>SYNTHS
2027-05-13: 1,6>FLANS 5,7>OCTETS 9,4vLEFTY 8,5>FELONY 11,2vWINOS 10,3>CITIES 7,8>ANY
2027-05-14: 4,5>OSTLER 8,4>ROMPS 12,4vSCRAG 5,3vDESIGN 3,4vTHEIR 1,7>THINGS 10,7>ELAPSE
2027-05-15: 6,7>CRATER 11,6>EX 12,5>ABLY 8,5vADAGIO 5,5>INSANE 5,10>ALLOWS 4,7vDEAF 1,4>NINTH 2,3vFILLET
2027-05-16: 10,2>MENSCH 9,3>FA 9,3vFLORID 6,7>ADMIRE 6,4vTOMATO 8,5>DOSAGE 3,9>ORIOLE
2027-05-17: 7,6>PHENOL 3,7>SORTIE 4,4vABBOTS 1,4>LEGALS 11,5vGOTTEN 9,8>DUTIES 13,7vBEEN
2027-05-18: 2,4>ASCEND 2,3vBATCH 2,7>HOMEYS 7,8>OHMS 10,7>ATTEND 12,4vPLATYS
2027-05-19: 11,4>NORTH 8,3>CANON 9,2vDATA 14,4vTHINLY 9,9>LUXURY 9,7vELL 11,2vTONING 5,8>MOREL 7,5vTWIRLY
2027-05-20: 3,4>LITTLE 1,5>SHAD 8,4vENTRY 8,8>YENS 11,7>ALTOS
2027-05-21: 9,5>LOTTO 13,4vGOPHER 7,6>ERA 4,5>SNOW 1,4>COLA 2,3vBOOMS 10,8>FAYEST
2027-05-22: 1,6>SHRILL 4,5vGINGER 6,7>ACCENT 10,5vBONSAI 11,2vFIFE 11,4>FORK 10,8>SOUGHT 15,5vDENTED
2027-05-23: 2,3>MANNER 6,3vECHOES 1,4>FAT 8,2vASH 5,6>MORROW 9,5vPOLITE 9,8>IFS 11,7vASKS
2027-05-24: 5,2vCALLS 4,3>BARON 7,2vCOWPAT 7,6>ADMAN 9,7>EXURB 1,6>GENTS 9,7>EXURBS 2,5vGEES
2027-05-25: 6,6>CONFER 11,5>OBIT 15,2vABUSED 7,4vEGOS 6,6vCACAO 2,7>AORTAS 3,3vACTION
2027-05-26: 2,6>FILTH 6,5>ELDER 8,2vBINDS 7,3>HINT 10,4>OBOIST 12,3vGOTH 11,6vOWLS 1,5>XI
2027-05-27: 1,3>NASAL 5,4>ORRIS 8,5>DOWNY 11,4>EMPTY
2027-05-28: 7,7>DEFAME 3,6>SEPTA 12,7vERGO 3,4vHASPS
2027-05-29: 4,6>BROWNS 6,5vGONERS 9,7>OVATE 11,4vPAEANS 8,4>HIPPOS 1,8>GENOME 1,3vGAMING 1,4>ACUTE
2027-05-30: 8,4>GLAND 10,3vBATED 6,6>PLEBE 8,6vEVENT 12,2vHUDDLE 3,7>BETA 12,3>UGLY 4,3vDOGIES
2027-05-31: 9,4>ABHORS 5,5>CORPSE 6,4vTOFFS 13,3>EAT 2,8>CALMS
2027-06-01: 3,5>COMMON 4,6>NEAR 6,7>RELIST 11,4vHOSTEL 10,4>CHATTY 1,8>CLIENT
2027-06-02: 3,6>RIPSAW 8,5>ATTIC 1,5>GREP 13,5vSORTS
2027-06-03: 6,6>PLAINT 11,5>ARDOR 9,3vSAHIBS 4,8>FIFERS 1,7>HELIX
2027-06-04: 1,5>STIFLE 3,3vCLIPS 6,6>MANGER 10,5vGENTRY 10,8>TARTAN 13,4vBIGHT 3,7>SCOUT
2027-06-05: 2,3>DESPOT 1,4>CON 7,4>IF 8,4vFIFTY 8,7>TOPPLE 13,4vCARETS
2027-06-06: 7,6>WHELKS 9,5vAERIAL 12,5>ARMY 5,8>CORRIE 6,8vOCH
2027-06-07: 5,5>GNAW 5,5vGRACE 1,7>PICKAX 2,3vHOGTIE 8,4>OSSIFY 13,3vLYRES 10,6>ALTERS 10,4vSNAKE
2027-06-08: 10,4>PRETTY 12,4vEMOTES 5,5>PATINA 8,3vDEISTS 6,3>HODS 2,6>LIPID 2,5vFLINTS
2027-06-09: 4,3>FETTLE 2,4>SPAR 9,3vENDS 9,5>DWELL 13,6>ADS 4,3vFATHER
2027-06-10: 3,5>NUMBS 7,4>ABLE 10,5>HAVEN 4,4vCURFEW 13,6>HOD 1,8>THREE
2027-06-11: 1,6>TRYST 5,5>ASHY 1,4vFATING 8,4>MICROS 12,5>NOES 9,3vTI
2027-06-12: 11,3>COLTS 11,3vCRY 6,5>GRIMLY 3,6>DADOES 3,5vADORNS
2027-06-13: 1,4>INFRA 5,3vCAPTOR 3,7>SLOPES 8,6>INFO 11,7>FLIPS 1,3vBINMEN
2027-06-14: 11,4>ADMAN 7,5>GLASS 9,2vETHANE 5,2>MILLER 5,2vMETHOD 1,7>SYNOD
2027-06-15: 11,5>ACHY 11,4vBAN 7,7>MUFTI 13,6>ION 7,5vADMITS 2,5>FASCIA 3,5vALKYD
2027-06-16: 5,6>PERTLY 5,5vOPTING 10,5>BERGS 14,4>UP 1,5>LOTTO 2,4vHOBBLE
2027-06-17: 6,5>SYNTHS 1,6>INDIGO 4,4vBAIRNS 6,7>LETTER 11,4>ANTSY
2027-06-18: 10,6>BEDSIT 11,2vANTHEM 6,3>DAMSON 14,4vCRIERS 9,2>AHA 6,3vDAMPEN 2,4>FOSSA 4,4vSHILL
2027-06-19: 9,5>ATTEND 4,6>GANNET 12,5vEMPTY 4,4>BESOTS 1,5>INDITE 1,4vDIALED
2027-06-20: 1,4>CYGNET 5,2vCOEVAL 5,7>LUSHLY 10,8>ANNULS 13,6vFAUN
2027-06-21: 4,5>RANKLY 5,5vAGENTS 9,6>OPTING 12,4vARID 11,4>MAPLE
2027-06-22: 3,6>ALLOTS 3,5vCAMPUS 6,2vBARROW 2,9>MUESLI 7,8>POLISH 10,5vINCISE 12,7>EBBS
2027-06-23: 11,3>HADST 12,3vANTHEM 8,6>MARSH 10,5vERUCTS 6,9>PRONTO 6,5vDRIPPY 1,6>DISBAR 2,2vANEMIC 1,4>CENTS
2027-06-24: 10,6>GROVES 12,4vNEON 14,5vOECUS 7,4>LISTEN 8,2vFAINTS 3,7>SPRIGS 2,6>HI 1,6vPOKER 5,6vGRUEL
2027-06-25: 11,5>FERNY 12,4vHERONS 9,7>POROUS 6,6>ANNUL 2,5>CREOLE 3,4vGRASP 6,5vLARIAT 4,9>PRATED
2027-06-26: 3,7>PONDS 7,6>ADMINS 11,3vTERN 8,4>ORIENT 13,2vPUTT 3,4vCARPEL 1,5>WHALE 10,6vINLET 14,5vISMS
2027-06-27: 8,6>NAPPY 9,4vDRAFTS 4,5>AMBLER 1,4>DRAMA 12,3vENCYST
2027-06-28: 5,5>ARREST 5,5vANGST 8,6>MOAN 8,6>MOANED 13,6vDOGMA 1,8>ALMOST 13,7>ORB
2027-06-29: 3,5>BANNED 4,3vBOAST 4,7>TENDON 10,5vFUSSED 10,6>UNTIDY 13,2vYUPPIE 11,4>TOPI 1,3>GLOB 2,2vELK
2027-06-30: 2,6>SMALLS 7,5>ARCTIC 11,5vINDIE 9,8>FAIRLY 3,3vCOMMON 1,3>LAC
2027-07-01: 3,5>FRUMPS 5,3vFRUITY 1,4>BRIER 8,4>AUGURY 11,5>HEADY
2027-07-02: 10,4>CONSES 10,2vNICHE 12,4vNAMELY 5,5>BLANCH 1,6>MOGGY 2,3vALTOS 7,5vABODES
2027-07-03: 8,4>TRAVEL 12,5>MART 10,4vANOINT 5,8>LINDEN 10,7>INFUSE 3,9>SHOD 3,5vUNEASY 1,5>FLUNG
2027-07-04: 11,5>TWANG 11,4vITEMS 6,8>ADAPTS 8,6vFLAK 4,7>NTH 3,6>ME 1,5>OWED 1,4vTOGGED
2027-07-05: 1,4>COTTON 2,4vODE 4,5>ANORAK 7,5vRELIVE 10,2vMOIST 10,6>TYPE 12,5vAPPLET
2027-07-06: 4,6>BLOWN 6,5>LAIRS 10,4>INTACT 4,5vABLEST 13,4vADMINS 4,8>EMOTES
2027-07-07: 10,5>CACHED 14,4vDEANS 11,5vANGORA 7,7>PIROGI 7,5vSEPTET 6,3vEXAM 1,3>BESIDE 4,3vINFRA 1,7>BLOAT
2027-07-08: 4,5>FRUMP 1,6>CODA 8,6>APHID 11,5vAIMING 7,8>REPAID 11,7>MILKS
2027-07-09: 2,4>GROTTY 7,5>OBIS 1,5>GOER 8,5vBOTTLE 8,8>TAMELY
2027-07-10: 11,6>WETLY 7,5>LIMBO 4,6>PESO 5,5vVEGGED 1,9>AGILE
2027-07-11: 3,6>APTLY 1,5>THY 1,3vALTERS 5,4vATTEST 3,8>GOSSIP 8,7vSPED
2027-07-12: 1,6>FERNS 5,5>IDS 7,4>UH 7,3>MOLDER 11,2vGENTS 11,5>TACOS
2027-07-13: 8,6>CARDED 12,5>MACS 9,3vAREAL 15,5vSWORDS 10,8>GLOWER 4,3>MANTRA 1,2>STREP 7,3vTAR
2027-07-14: 9,4vINTRO 5,6>DONUT 5,4vMEDALS 6,2vPRY 6,2>PLAY 8,2vAM 1,7>DECLAW 8,8>BONDED 2,5vOPERAS
2027-07-15: 4,6>DOLLY 8,5>MAGS 11,4>UNSET 1,7>TYRO 14,3vBECAME 10,5vGLOATS
2027-07-16: 8,6>SCRAGS 11,5vCADDIE 13,2vFOLKSY 6,8>COMPED 5,5>ILEA 1,4>SKIMP 3,2vALIEN
2027-07-17: 10,5>SCRAPS 7,4>LOCI 5,5>TRON 5,2vDELTAS 1,3>TRIBE
2027-07-18: 5,5>LASTLY 1,6>LIMBOS 10,4>BAGELS 2,5vAIRMEN 11,2vERA
2027-07-19: 1,5>HAMPER 5,6>NEAPS 9,5>ICKY 12,4>MADS 13,3>LA
2027-07-20: 1,3>HELMET 5,4>RAT 4,5>BRUIT 4,5>BRUITS 9,4>ATOM 12,5>ADO 14,4vCOMBOS 10,6>AWN 10,8>SALVO
2027-07-21: 1,6>THREW 4,7>NERDS 8,8>ODOURS 12,5vASTRAL 10,6>BISTRO 15,4vCHORAL
2027-07-22: 2,4>ANNALS 2,3vMARMOT 5,4vACCENT 1,6vALAS 4,6>ECHO 7,7>FADS 10,4vGUEST 8,5>TRUMP
2027-07-23: 8,6>ADMINS 12,5>OURS 4,5>FIFTH 1,6>HORAS
2027-07-24: 10,4>SALADS 7,5>TYROS 7,5vTHORN 3,9>PLAINT 3,5vBLIMPS 1,7>DEISM
2027-07-25: 5,5>MONTHS 1,6>FLAKE 3,5vFAKING 6,3vANODE 10,4>AMOUNT 12,4vOFF
2027-07-26: 7,2vDIRTY 3,3>LOONIE 1,4>LEARN 3,3vLAWNS 8,6vOF 9,7vACTS
2027-07-27: 4,4>BLIND 8,5>OCKER 1,5>BLUE 12,4>OFFS
2027-07-28: 11,5>TENTH 12,4vFETCH 7,7>CLERIC 8,3vDAPPLE 5,5>GASPS 1,6>INTROS
2027-07-29: 1,3>NTH 1,2vANGELS 1,6>LAPPET 6,7>AFFORD 5,3vDOGE 9,6vCOSTS 11,6>ANNUL
2027-07-30: 3,5>DEMIST 1,4>SLIM 1,4vSUBORN 9,3vWASHY 10,7vAPSE
2027-07-31: 1,6>PRAWN 3,5vTAMPON 5,7>UNITED 7,8>FIX 3,9>OTIOSE 5,5>GALLON 9,4>HERB 12,4vBATING 12,6>TONY
2027-08-01: 1,6>PROMPT 6,5>ISLES 10,4>UNDO 10,3>POINTS 9,5vENCASE
2027-08-02: 2,3>SPATHE 7,4>NITS 10,5>OBLONG 13,4vCOPIED 3,3vPICKED
2027-08-03: 6,6>TRANCE 3,5>TUNA 11,7>RIDS 1,4>SWIM 12,7vICON
2027-08-04: 6,6>FUROR 9,5>TENPIN 13,4>MEG 1,5>PRESTO 3,4vCERISE
2027-08-05: 3,3>DIGITS 8,4>OPS 10,5>OUTTA 14,5vACCEDE 1,4>PRO 10,7>GLITCH
2027-08-06: 5,6>GOTTEN 10,5>AISLES 14,4vHERALD 1,7>PHOTO 3,5vADORER 1,5>BIAS
2027-08-07: 1,5>INCH 1,5vIMPOST 4,4>AMORAL 6,4vONUSES 8,5>HANKIE 12,6>THEN
2027-08-08: 8,4>LYRES 12,3>ACED 3,5>WEIRDO 3,4vSWEEPS 1,8>COPRA
2027-08-09: 6,5>DEPTHS 7,5vERA 7,7>AVIAN 11,6>EXAM 13,5vHANKIE 2,8>CUPPAS 5,6vAMPLY
2027-08-10: 6,4>ABORT 10,5>OSSIFY 13,5vIRENIC 2,3>SCARF 4,2vVANNED 1,4>HO
2027-08-11: 1,5>THROB 5,6>ELEGY 7,7>NOEL 10,8>OFFERS 12,5vDIFFER 11,6>LISTS
2027-08-12: 1,4>DAFTLY 6,5>ORB 8,6>YOWLS 2,3vCANTER 12,7>OMIT 14,4vDATIVE
2027-08-13: 3,4>NYLONS 8,5>OXTAIL 12,6>DORY 6,2vDIODES 1,5>THO
2027-08-14: 1,5>PREFIX 5,6>SILLS 3,5vEMS 9,5>AM 9,7>PRAYER 13,6>ROW
2027-08-15: 1,6>INBRED 5,4vSHEENY 2,8>FOUNTS 1,2vHEROIN 3,4>PASTOR 9,4vSIMILE 8,9>FERVOR 10,5vTENORS 7,4vOH
2027-08-16: 5,3>MIGHTY 10,4>AXIAL 12,5>SNOT 6,5>MINIM 6,5vMARLIN
2027-08-17: 10,4>LAPTOP 6,5>CONGAS 14,3vDOES 6,5vCONMAN
2027-08-18: 5,6>ONYXES 9,5>MARRED 1,5>SLEWS 14,4>IF
2027-08-19: 4,3>COSTLY 5,2vCOLT 1,5>PRINTS 6,6>OGRES 10,5>UPPERS 13,5vEGOISM 3,5vINANER
2027-08-20: 6,4>APHIDS 6,4vAVERSE 11,3>AMONG 9,2>RAGAS 3,9>FEVERS
2027-08-21: 1,4>REFILL 6,5>ACTION 2,2vADEPTS 10,4vBOATED 10,8>EMPIRE
2027-08-22: 2,6>MATRON 6,5>SAWING 11,6>ODORS 13,3vENROLL 1,5>FA
2027-08-23: 10,5>FROWNS 8,6>BRAE 3,7>GROUSE 5,4vALMOND 2,4>AFLAME 7,4vEN
2027-08-24: 6,3vABLEST 5,3>DACHAS 9,4>MORTAL 12,4vTRY 2,6>DEFIES 14,3vFLAIL 15,6vDADO
2027-08-25: 9,6>LENGTH 5,7>BUNCO 13,7>AID 6,4vFERULE 2,5>MOPPET 1,4>CUD
2027-08-26: 8,6>CONCHS 13,5>INN 9,6vOATS 7,8>DETEST 2,7>ASTHMA 2,5vGNAWED 4,3vTEMPT
2027-08-27: 2,7>BRIDE 5,5vINDENT 4,5>KILLER 8,4>HOLING 11,2vCHIP 13,5>OLD 1,8>ME
2027-08-28: 8,3>GLOSSY 10,3vOCTETS 13,2>MEH 6,6>ENVIED 1,7>BECALM 4,6vFASTS
2027-08-29: 10,3>LOCUST 6,4>SCHWA 6,4vSHRIKE
2027-08-30: 7,5>LENGTH 4,6>DINAR 1,5>BEGAT 2,5vERODED 12,4>ANTS
2027-08-31: 1,4>TRILLS 1,4vTIPPET 1,6>PHLOEM 6,7>ELBOWS 11,6>IMPLY 7,5>SOOTHE
2027-09-01: 7,7>INBORN 7,4vDESIST 11,6>OINKS 3,5>HOLDER 5,2vCALLED 3,3>FLAX
2027-09-02: 8,5>GRASPS 13,4>ALL 10,5vACHENE 9,7>GHETTO 5,9>GUNMAN 6,6vMENU 3,7>BYTE 3,6vEBBS
2027-09-03: 1,4>BARFLY 2,4vACCENT 5,4vLAPPET 5,6>PAGAN 9,5>OWLET 12,6>HOKE 15,2vCAPLET
2027-09-04: 5,5>ALERTS 10,4>AMBLER 7,4vBEANIE 14,3vEEL 5,3vCLASPS
2027-09-05: 6,5>GANNET 7,4vFAKIR 10,4vPESTER 9,7>STOOD 13,6>ABS 3,8>PAPERY 4,5vSTRAW
2027-09-06: 1,5>WHALER 3,3vARABLE 3,3>ARCHLY 2,7>CLERGY 7,8>OWING 10,4vACORNS 8,5>LACTIC 10,9>SOFTEN 15,5vADMINS
2027-09-07: 3,5>SCRUBS 8,4>ADORN 10,4vOSSIFY 1,6>RHO 10,7>INFANT 12,6>ILIA
2027-09-08: 5,5>SMITHY 7,3vFRISKY 7,7>KNOWN 11,6>AGLOW 13,3vREALTY 11,4>CHEMO 13,3>RAG 3,4>SLIER 3,2vCOSTS
2027-09-09: 1,6>CROP 1,4vESCORT 1,8>RACEME 6,4vBALEEN 5,5>CAIMAN 9,6>TOGGLE 14,5vTEMPT 8,7>FEW
2027-09-10: 1,3>BYLINE 4,4>TONAL 7,5>HARP 10,6>AFIRE 12,5vLIMPID
2027-09-11: 11,5>CLAMP 13,5vABBOT 9,8>AGGRO 4,9>DEPOTS 7,4vOVERDO 5,7>GYRO 3,4>SUMMON 5,4vMUGGLE
2027-09-12: 3,5>THROBS 1,4>ERA 8,5vSNARED 6,7>GRAINY 11,8>AGONY 1,3>RELAID 13,5vASHORE
2027-09-13: 6,4>SCHMO 10,5>NORMAL 2,5>STENO 1,6>KOAN 11,5vOLDEST
2027-09-14: 6,6>LYRICS 11,5>ABBOT 14,2vCORONA 9,8>HIPPOS 6,3vDWELLS 1,8>SLANTS 3,4vAROMA
2027-09-15: 10,5>SMELLY 8,6>WHO 12,3vAGEISM 14,4vFLOORS 9,6vHALED 5,8>EMAILS 6,5vNORMAL 1,5>RENOWN 1,4>ERAS
2027-09-16: 1,5>BLONDS 6,4>ACORNS 11,3>ACHES 8,3vLOOFAH 13,4>OHO
2027-09-17: 9,4>APPALL 4,5>DROWNS 15,4vSIPHON 1,6>THROE 6,4vPOSTAL
2027-09-18: 6,6>BODING 7,4vCHOICE 9,4vDEIGNS 2,9>CRADLE 5,7vRUDE 11,7>OVUM 13,4vATTUNE
2027-09-19: 10,4>DEIGNS 8,5>POOH 6,6>GRANT 6,4vURGENT 1,5>DODGER 13,4vGRAHAM 12,6>LAIN 2,3vABORTS
2027-09-20: 6,4>SLOTHS 8,3vDOYEN 2,5>MANGO 1,4>BET 10,4vHEMP 11,7vINCH
2027-09-21: 5,4>FRYING 8,2vADIOS 10,5>OBESE 1,5>VIOLA 12,4>BIBS 1,3vCOVEN
2027-09-22: 1,3>FORGOT 5,2vLOLCAT 5,5>CAFFS 9,6>OVA 11,7>NUDGE 15,3vGALLEY
2027-09-23: 1,4>NTH 1,4vNAANS 1,6>AIRMEN 5,5vCELLOS 5,9>OGLERS 8,6vGITE 5,7>LOGIC 10,8>INLETS 12,5vWORLDS
2027-09-24: 2,5>STRIPY 5,4vCITIES 1,4>TI 4,8>DERIVE 9,7>RAG 11,8>OPES 13,4vAPOGEE 12,6>GOSH
2027-09-25: 1,7>SHALT 3,5vCEASED 5,6>INFERS 8,5>HEAD 10,4>HALT 13,5>ORC
2027-09-26: 4,7>MYNAS 7,6>MIDIS 10,3vDARING 10,3>DEPORT 1,6>CONE 2,5vHOGTIE
2027-09-27: 7,6>EVICTS 12,5>ACTS 2,7>ROLLER 9,4vBAITED 3,5vCROFTS 1,5vGODSON 7,8>ELEVEN
2027-09-28: 1,5>BLAST 5,4>ADORER 7,2vATOM 9,3>MERCY 13,4>OPS
2027-09-29: 1,4>SPRINT 4,3vDIDST 6,5>ITEMS 9,4>EARLY 13,5>AFT
2027-09-30: 5,6>DIMWIT 2,5>SONATA 10,4vCITRON 1,4>MAGI 9,8>HOAXES
2027-10-01: 1,5>CLINGS 3,5vIRATE 6,4>ALL 8,5>OGRE 11,6>MALTY 8,7>GIROS
2027-10-02: 1,5>STRAND 6,4>ASSERT 4,6>HOOKED 12,4vSAP 9,2vAMEND 12,6>PELF
2027-10-03: 9,2vCLONKS 7,4>BROTHS 11,2vEXHORT 2,5>SICKLY 1,4>CAT 9,2>CLEW 10,7vINNS
2027-10-04: 11,4>SWEDE 15,4vEDITOR 7,5>WACKO 8,4vPANTRY 4,8>DESCRY 5,5vGAIETY
2027-10-05: 3,3>BEHIND 6,2vFILO 5,5>POORER 9,4>HOLD 12,5>OPTS 3,4>EM 1,5>KIT
2027-10-06: 7,3vDEPTH 6,4>PENMAN 10,5>DOVISH 2,6>HALEST 4,5vFLOWN 2,7>ADO
2027-10-07: 4,5>BLOCS 8,4>ABBES 12,5>ONTO 15,3vGOOGLE 5,3vVILLAS 3,7>ABATED 3,6vCACHE
2027-10-08: 11,4>GAWKS 12,3vGALLOP 9,6>KAOLIN 11,7>HONOR 9,4vHOKIER 6,5>SHOO 4,8>DEVICE 2,6>HALLOO
2027-10-09: 10,4>FLATLY 7,5>BETA 3,6>HEMPEN 5,4vGAMY
2027-10-10: 3,6>SINGLE 8,5>BANTER 9,4>HAIR 4,6vIONS 13,6>END
2027-10-11: 1,6>SCAG 4,6vGREED 3,7>TRUMPS 8,6>UH 6,5>CEMENT 11,6>ARMOR 11,2vPITTAS
2027-10-12: 5,5>ABSENT 11,3vFASTED 1,4>YUCKY 2,3vPUTT
2027-10-13: 7,4>CENTRE 8,3vGEWGAW 11,3>OWLET 5,6>ALIGHT 1,5>SNARF 3,3vBRA
2027-10-14: 8,4>TOGGLE 13,4vECLAT 9,3vCODED 7,6>CHEAP 12,7>FAST 7,5vSCANTY 3,9>POTATO 3,6vFLAP 1,8>DEAN
2027-10-15: 5,5>MOSTLY 1,4>SULTAN 9,4vBLOATS 9,7>ALOHAS 14,2vFAMOUS 10,3>DELTAS
2027-10-16: 7,4>RADAR 10,3vPARK 3,5>PISTE 5,5vSPATHE 10,2>SHEWN 14,3>OF
2027-10-17: 1,6>ELMS 1,5vFETTLE 4,7>OMENS 6,4vABSENT 5,4>VAPOUR 10,4vRIBALD 10,7>ADAGES 14,5vCLEATS
2027-10-18: 4,6>ANTHER 1,7>FONT 8,5vHEAVES 8,4>SPRANG 13,5>OFT 2,4vBLOOPS
2027-10-19: 5,7>GIRTHS 5,2vDIALOG 1,4>FATWA 2,4vAGEIST 10,8>ORNERY 13,5vCEMENT 6,5vONION
2027-10-20: 10,6>SCREWY 12,5vDRAPES 9,8>HOOPLA 4,7>INTONE 4,5vSMITES 4,5>SPRAT 4,5>SPRATS 1,9>AFIELD
2027-10-21: 4,2vNINTH 1,2>BLEND 5,5vOILMAN 5,10>NATTER 11,5vCLANKS 10,7>LAWMAN
2027-10-22: 10,5>CHURNS 10,3vARCTIC 5,3>BETCHA 5,3vBALD 1,4>LARVA
2027-10-23: 5,4>NEWTS 9,5>OMITS 3,5>BLUR 11,5vIMPACT 11,7>PETER 1,6>MAYO
2027-10-24: 10,4>BEDSIT 11,3vGERMS 6,7>CRIMES 14,3vPIOUS 8,4vENGINE 3,10>COPSES 3,7vNARC 1,7>DINK
2027-10-25: 3,4>HATBOX 1,5>STENO 8,3>EDICT 10,2vDIVAN 11,5vHUNKS
2027-10-26: 11,3>FRANC 13,2vBAA 11,3vFILCH 6,5>MORSEL 3,4>DONATE 4,2vLOOM 3,4vDUMPED 2,8>BELL
2027-10-27: 9,3>EMPTY 4,4>INTERN 12,4>OARS 6,3vOTHERS 7,2vWHEE
2027-10-28: 11,6>DOLLS 7,5>DORSAL 4,4>EXHALE 1,5>PROM
2027-10-29: 8,6>ARCHES 12,5>BABE 8,4vAPACE 4,4>MAFIAS 4,4vMOGUL 2,7>BOUGH 15,2vAPIECE
2027-10-30: 3,4>MYRTLE 8,2vAMENDS 1,3>BYE 9,7vOW 10,8vELM
2027-10-31: 1,5>CRINGE 6,6>RASPS 3,5vID 7,6vALACK 10,4vLISPS
2027-11-01: 2,5>STRATI 7,6>SPLINT 10,5>POINTS 1,6>GO
2027-11-02: 1,4>DANDER 5,5>MEAL 6,3vGREP 2,3vBAFFLE 6,6>PHONE 11,5vADMIN 11,5>ACHED 14,2vCURE
2027-11-03: 3,6>HALLOW 1,5>DYE 7,5>DORM 10,6>ION 12,5>INTO 15,4vBONIER
2027-11-04: 3,6>FABLES 1,5>PSI 8,5>AVOW 11,6>EXAMS 13,5vCAIRNS
2027-11-05: 10,4>ACTORS 5,5>DRAINS 7,5vALPINE 13,3vLOGGIA 3,4>PSI 9,7>DIMWIT 2,8>CUMULI 1,6>GNATS
2027-11-06: 8,4>ADDLES 4,5>BRUIT 4,5vBAN 1,6>DATA 7,5vICKIER 5,8>DRIVEN 12,5>MOPS
2027-11-07: 3,4>MINIM 7,3>ERGO 10,4>REBELS 1,5>BLAT 6,4vIDOLS
2027-11-08: 1,3>DREDGE 6,3vENS 3,2vDEFOGS 3,7>SEASON 7,6>HINTER 10,6vTHRU 10,9>UNI 12,8vAIL
2027-11-09: 6,4>HASHES 11,3vPSST 11,5>SLEPT 7,4vADVENT 2,7>BUNDLE 3,6vGULFS
2027-11-10: 1,5>CHURCH 6,4>ANTES 6,6>ABHORS 11,5>ANTED 14,5vELITES
2027-11-11: 1,4>HORNS 1,3>AN 3,2vSTRAIT 3,7>TEMPED 7,6>MILDER 11,7>HENS
2027-11-12: 4,5>FIRSTS 1,6>ABLATE 6,7>FOREST 1,4vDIATOM 11,5vOUTRAN 11,9>AGAIN
2027-11-13: 1,4>BLOTCH 3,4vOGRESS 6,5>AM 7,6>EARBUD 12,5>ACTS 11,5vPUBLIC
2027-11-14: 4,6>FLOPPY 1,7>VELA 8,7>IONS 11,6>IRE 13,4vPIERCE 2,2vACTIVE
2027-11-15: 6,6>CALLAS 7,3vARCANE 10,7>WORKED 14,3vABASE 2,4>HUNGER 3,2vCOUNT 5,2vBEGS 1,5>WINOS
2027-11-16: 6,4>CALMER 7,3vCANNY 2,7>DAFTLY 1,6>GAY 11,3>EVENS 13,2vHERONS
2027-11-17: 5,3vPICKAX 5,7>AFFIX 8,6>HELOT 11,7>FOUNT 14,3vFROWN 13,5>COG 2,3>PLOPS 1,4>LA
2027-11-18: 10,6>SNORTS 7,5>PITIES 3,6>SWAMI 1,5>SKI 5,7>DYER 7,5vPIED
2027-11-19: 6,5>GROCER 12,2vGRISLY 7,3>ACUTER 2,6>LARGO 3,4vREARMS 1,8>GYMS
2027-11-20: 5,5>SYNCS 2,4>LAMA 1,4>LLAMA 5,3vWASHER 5,7>EXPORT 11,5vRASPS
2027-11-21: 9,4>SCORNS 4,5>HERETO 11,2vCLONED 1,4>TYPO 13,3>OIL
2027-11-22: 1,4>CLUMSY 6,5>OCCULT 11,4>ANGST 3,3vCUBING 9,2vAMOURS
2027-11-23: 6,5>EDICTS 3,6>AGGRO 3,5vGAMMAS 11,4>INFER 14,3vBETIDE
2027-11-24: 7,3>DREADS 8,4>END 10,5>SHROUD 14,4vHUGE 3,5>GALLOP 4,5vAWARDS
2027-11-25: 11,3>CELLS 12,2vDEMEAN 7,5>INSOLE 7,4vSIFTER 2,8>BOVINE 10,6>ROAN 5,5vAWAIT
2027-11-26: 1,4>BRINGS 3,2vEDIT 6,4vSITED 5,7>BEGGAR 10,6>OWNS 13,5>INS
2027-11-27: 7,4>DRILLS 10,4vLARCH 9,3vHIP 9,8vARC 10,6>REWIND 4,9>DAFTER 4,4vCLOYED
2027-11-28: 8,5>GRILL 10,6>TOO 12,7>BAPS 5,7>DOPERS 1,6>HOWDAH 2,3vAPPOSE
2027-11-29: 3,5>PRESTO 8,4>SKINT 12,5>ABLY 6,3vDESPOT 1,6>SPA
2027-11-30: 1,4>FLIRTS 6,5>OVEN 3,3vFILL 8,4>WORLD 11,4vLENGTH 11,6>NAANS 13,5vLARYNX
2027-12-01: 3,4>GOTTA 1,5>PLOW 7,5>HULLER 11,6>MECCA 15,4vAWAITS
2027-12-02: 2,5>PWNED 5,4>BIDES 1,6>DIE 6,6>SPINAL 12,4vBISTRO 9,9>ACCORD 10,5vMANIC
2027-12-03: 8,3vADMINS 8,3>ALTS 3,8>DROOLS 8,5>MERITS 13,6>OFF 6,5vBROOK 4,10>BUSILY 1,7>TRIO
2027-12-04: 7,5>ABLEST 10,4vBEFOGS 12,4>ARKS 6,7>CAMEOS 2,4>GOBLET 2,2vCAGILY 1,5>TINY 6,2vACE
2027-12-05: 1,5>STREAK 4,4vLEVITY 4,7>INWARD 9,6>ITCHED 12,7>AMOK 7,3vSASHAY
2027-12-06: 1,4>CLAMS 5,5>ORGAN 8,6>HOBBIT 3,2vALARM 12,7>TART
2027-12-07: 10,5>THENCE 6,4>INFRA 15,4vDEICER 2,3>POOCH 1,2>MUTT
2027-12-08: 11,4>ENTRY 6,5>NELSON 10,5vOBIS 1,4>COUPLE 3,3vSULFUR 7,2vPOSER
2027-12-09: 6,5>STUPOR 10,5vOPTIMA 10,6>PERTER 14,3vBEGETS 5,7>ENLIST 1,6>BERTH 2,2vAIRBED
2027-12-10: 10,6>HYSSOP 14,4vHOOPLA 5,7>ADMIRE 5,5vORACLE 8,3vHOURI 7,4>TOXIN
2027-12-11: 6,5>PERTLY 11,6>ENTRY 7,4vCENSUS 2,7>DRIFTS 4,4vOPTION 1,6>DIET
2027-12-12: 6,5>WEALTH 1,6>INVITE 4,4>GLOB 11,4>ECLAT 14,4vAMMO 4,4vGRINS 1,5vDISOWN
2027-12-13: 9,5>FLAUNT 4,4>SATORI 15,5vSPLEEN 5,4vAFOUL 1,6>KLAXON 3,5vDAVITS 11,5vALKALI
2027-12-14: 9,6>VESTRY 10,5vMENTAL 14,7>OF 6,8>GROUT 6,3vLURING 2,7>SHEEN 4,4vMOTETS 1,6>HA
2027-12-15: 7,3>REARMS 9,2vCADGED 4,7>ALLIED 12,4>OARS 4,5vCHANTS
2027-12-16: 7,6>SPLASH 2,5>RETINA 1,6>HERON 12,5>ACTS
2027-12-17: 6,6>ACCORD 9,3vENROL 1,5>ADRIFT 1,5vADMIRE 12,5vASHORE 10,8>ATOLLS
2027-12-18: 1,4>ALPS 1,4vAPHID 1,8>DRAGGY 6,3vFILTHY 6,6>THORN 10,7>OHS 12,6>URNS 6,7>HER
2027-12-19: 5,5>STILTS 1,4>COPRA 2,3vLOG 10,4>AGLOW 12,5>OXEN
2027-12-20: 2,4>RUMPLY 1,5>HE 7,5>EMPTY 10,5vTHRALL 10,8>ANTHEM
2027-12-21: 7,4>OCTETS 12,5>OOHS 10,3vBETIDE 10,8>EARWIG 12,4vSOWER 8,4vCAD 3,6>HALTED 4,5vHANKER
2027-12-22: 10,4>VAMPS 11,4vAGENDA 6,8>ASCEND 14,3>AT 1,7>INFECT 1,4vAILING 4,2vALLUDE
2027-12-23: 1,5>TWENTY 5,5vTIFF 5,7>FAITH 9,6>ELL 1,2vCOTTON 6,4>BECOME 11,5>ETA 13,4>HAG
2027-12-24: 6,5>ACMES 9,5vELATED 6,5vADMIX 9,6>LOOPY 13,7>OFF 1,7>SEXISM
2027-12-25: 10,5>OWLISH 5,4>DEPTHS 3,3>SPA 3,3vSMELTS 1,4>GYM 6,4vENOUGH
2027-12-26: 8,4>PECTIN 13,5>OPS 8,4vPRAM 3,5>HELPER 1,4>CHAR
2027-12-27: 9,5>ADORNS 4,4>SENTRY 14,6>ON 7,3vSTAIRS 3,7>ADVERT 3,6vDALES
2027-12-28: 11,3>FIFTH 12,2vBIGHT 7,7>SNOODS 10,6>LATENT 7,3vADVISE 2,9>BEDIMS 5,7vPHI 3,5vTITHES
2027-12-29: 4,6>BENTS 8,5>APTEST 13,6>OHM 5,5vFELINE 1,8>HOURIS
2027-12-30: 11,6>STARS 13,3vAPIARY 8,8>HOMELY 5,7>SILO 4,6>BAH 9,4vDIPSOS 7,5>OBIT 2,4>MAGGOT 1,5>CAN
2027-12-31: 2,6>EXHORT 5,5>DEAF 7,7>ENDURE 10,5vCLUNKS 2,3vBEDECK 12,4vFAKERS
2028-01-01: 9,6>STINKY 14,5>MY 6,7>WINO 2,8>DIDOES 3,5vARCING 1,5>ROARED
2028-01-02: 10,6>PAMPAS 10,6vPENCE 6,7>CANNED 5,3vELFISH 1,6>STYLI 7,2vANGORA
2028-01-03: 1,6>STRAYS 1,3vDOSSER 6,5>ICKY 9,6>AGENT 13,7>OFT
2028-01-04: 1,5>HEARTH 6,6>AMIGO 10,5>DEPICT 10,7>SPRAWL 1,4>OWL 13,4vVISAS
2028-01-05: 9,5>BOSSY 13,6>ELF 10,2vALCOVE 7,7>BAGELS 8,6vKARMA
2028-01-06: 1,6>CENTER 2,3vDIRECT 6,5>ELL 8,6>APHIDS 13,5>ABS 11,3vCERISE
2028-01-07: 3,3>MONTH 7,4>ABAFT 11,5>ABLER 5,3vNANNY 9,3vCADET
2028-01-08: 3,6>DRINKS 5,5vKITE 3,4vMIDST 2,8vIRE 3,3vAMIDST 1,10>MEDIUM 5,8>EAGLET 9,7>HALOED
2028-01-09: 3,6>DENTS 4,3vFLUENT 1,4>DEALT 2,3vHEM 7,5>AFTER 10,4>WONT 10,6>DEISTS
2028-01-10: 10,4>MARSHY 6,5>PIGLET 3,6>CLEAT 4,4vIDLERS 1,8>RUGRAT
2028-01-11: 2,4>BARKED 3,3vHARTS 6,4vENAMOR 6,6>ATAXIC 10,4vACIDS 11,8vOWL 1,5>PER
2028-01-12: 1,6>CAMP 2,6vABBOT 4,5>USERS 6,4>ROAD 8,3>PATCH 12,4>ELMS
2028-01-13: 7,6>STRIVE 13,2vDELIS 13,3>ERG 12,5>MIDI 3,5>SNAFU 1,4>TRIO
2028-01-14: 9,4>BANTER 13,5>REC 10,4vACTION 7,6>PANTOS 3,7>HATPIN 1,6>WHET
2028-01-15: 4,4>TEMPTS 1,5>YETI 2,4vMEOW 9,5>OWNED 12,4>BABY
2028-01-16: 12,4>PSST 13,4vSOFTLY 15,4vTIDING 8,8>UNCOOL 8,6vSTUCK 9,3vDIDO 5,4>IRENIC 7,2vEWES
2028-01-17: 1,4>CLOWNS 3,3vCORGIS 3,8>SECOND 8,7>ABHORS 8,5vGLADES 11,3vLOTION 10,5>STOOLS
2028-01-18: 11,6>SHRUB 9,5>PHI 4,6>ERRATA 5,2vFAKIRS 1,3>BONSAI 2,2vDONGLE
2028-01-19: 8,4>NINTH 9,3vBITER 8,6vBELOW 12,3>OATH 4,9>TEMPO 2,8>SLIME
2028-01-20: 9,6>DRILLS 11,4vAGINGS 14,5>AD 6,7>INFO 1,6>CERVIX 2,5vNEURON 5,4vPSI
2028-01-21: 7,6>PRETTY 3,7>SWAMI 3,7vSLED 5,2vENIGMA 9,2vGOITER 12,7>AMOK 14,6vTONAL
2028-01-22: 10,5>ALDERS 5,6>CLINGS 5,4vARCTIC 1,4>AORTA 2,3vBOMBER 1,7vHEAD
2028-01-23: 5,4>MANGY 1,5>STYLE 9,2vCRYPTS 10,7vOFFS
2028-01-24: 9,4>SWARMS 6,5>THROE 2,6>FLORA 14,3>US 1,4>SADDLE
2028-01-25: 10,5>ANGLER 5,6>AGEISM 8,5vSINNER 7,9>AERATE
2028-01-26: 1,5>SMELTS 3,5vENNUI 6,6>ORIEL 8,4vDEITY 6,6>ORIELS 11,5>ANKHS 5,8>FRAYS
2028-01-27: 8,7>UNSNAP 14,5vPESTLE 8,4vTHRU 4,4>HADST 1,5>DEPOT
2028-01-28: 10,4>FRANCS 7,5>TOGAED 3,4>ASTRAL 3,3vFAWNED 1,7>AVERSE
2028-01-29: 6,4>FLOWED 10,5>HOMBRE 15,3vALERTS 8,4vONIONS 4,6>TARSI 1,5>CLEAT
2028-01-30: 8,6>FLINT 12,7>AMMO 7,8>THREAD 10,4vGRIPE 14,3vMINIMS 3,9>MACHO
2028-01-31: 4,6>SPLIT 7,3vDEMIST 7,5>MARSH 1,5>BOLA 2,4vCORONA 7,8>TILLER 12,7>OPTS
2028-02-01: 1,5>STRAND 4,4>MEAD 6,6>OAKEN 10,3vMANNER 10,4>ACCRUE 12,4vCANONS
2028-02-02: 1,4>TRON 3,5>NOBLE 7,6>MODEMS 11,5>AURAL 14,5vARCADE 10,6vETAS 8,6vOFTEN
2028-02-03: 6,5>CHIRP 6,5vCRANED 4,6>FARES 10,6>AMBLES 1,5>COCO 2,3vANODES 4,5vOFFSET 14,2vWHITE
2028-02-04: 9,5>GONGS 13,4>IDS 8,3>PLACED 6,4>AHA 1,3>ENMESH 1,3vELANDS
2028-02-05: 2,5>MONTH 6,4>ARMY 9,4vYOKED 1,4>FA 9,7>ELECTS
2028-02-06: 10,5>CRAMPS 10,5vCOWBOY 7,7>CHEWY 10,8>BANKER 5,9>GROTTO 5,4vUNCLOG 1,5>BYLINE 2,8>YAHOO
2028-02-07: 1,5>THING 5,6>OCKER 8,3vBIPEDS 10,6vSTREW
2028-02-08: 3,6>GANNET 5,5vENTOMB 5,8>OFFICE 10,5vAPTEST 9,5>PALLOR 10,9>SHIVER 5,10>BEDSIT 3,3vGOGGLE 1,4>TRON
2028-02-09: 1,4>COGS 4,3>IMPURE 7,2vPUKKA 5,6>ADAGES 9,5vMELLOW 9,5>MACROS 12,4vGROWTH
2028-02-10: 1,5>PRETTY 6,6>ARCANE 3,3vDEEPLY 10,3vCOUNTS
2028-02-11: 3,4>SENTRY 1,3>SPUR 8,3>BESOTS 11,3vONYX 12,6vIMP
2028-02-12: 1,6>MANTRA 6,7>SAVERS 9,6>MOAT 11,5>PAINT 2,2vDOODAH
2028-02-13: 8,6>BENIGN 11,4vCHIDES 9,3vABSEIL 13,5>INN 4,3>PAGODA 7,8>FALTER 4,2vSPECKS 1,5>BLOC
2028-02-14: 10,4>WALRUS 6,3>WHILOM 6,3vWHIMS 2,5>TORRID 1,4>BIT
2028-02-15: 11,3>MERIT 12,2vBERRY 14,2vTIGER 7,6>FRUITY 4,5>TYCOON 1,4>PLEA
2028-02-16: 2,5>STRAND 8,5vSNEERS 7,8>MEASLY 1,4>CIAO 11,6vHELMS
2028-02-17: 5,5>DAMPEN 6,6>MEAN 10,4>ACTING 13,3vMICRO 10,7>CAROMS 7,4vEMENDS 2,9>EXULTS 3,4vSURTAX 1,6>FARE
2028-02-18: 4,7>ABYSS 4,6vCACAO 8,6>ALT 10,5>INN 10,4>HEED 13,3>IMP 3,9>DAEMON
2028-02-19: 8,4>DYNAMO 8,2vMIDDY 14,4vSLEWS 10,6>GENNED 3,5>ROLLED 3,5vRINGS 1,6>COIR 1,9>CYST
2028-02-20: 11,5>DREGS 13,5vEXTORT 8,7>CARPET 9,10>DAVITS 8,5vLUCKY 6,8>ARKS 1,9>ROOTED
2028-02-21: 7,6>ANTS 7,5vMARTS 10,5>ADO 2,9>HEAVES 1,4vSALONS 10,7>HOLDER 15,3vADMIRE 11,3>DELTA
2028-02-22: 1,5>TRENDS 6,4>INSET 9,5>MATED 12,6>ROAN
2028-02-23: 3,5>ARGENT 1,6>CAMEO 4,2vMETRE 3,3>LEPER 6,2vPEKE 5,7>TRACKS 9,6vSKID
2028-02-24: 1,4>GHAT 3,4vALMOND 3,8>NAPALM 5,2vDOST 6,5vALKALI 9,5vFRESH 5,10>CITY
2028-02-25: 1,5>SPRIG 4,6>TORT 8,4vHOSING 8,7>INURED 13,6>ALT 12,5vAMEND
2028-02-26: 1,6>PALTRY 6,5>MEDIC 11,3vGASPED 11,7>EVEN 2,4vDEAR
2028-02-27: 8,4>PRISMS 10,2vEMIGRE 12,3>EARN 5,6>DORMER 1,5>STYLI 6,6vODOUR 9,6vEMOTE
2028-02-28: 5,5>DANDER 9,6>HECK 10,4>OWNING 13,2vFAIR 7,4vANIONS 3,7>DOTCOM 1,8>GLOW
2028-02-29: 12,3>AFT 12,3vALBS 14,2>AH 7,6>FORGES 4,5>UNTO 1,6>WARP 8,6vOVERS 11,6vELITE
2028-03-01: 1,6>CHORDS 3,4vELOPE 3,4>EAGLET 6,7>ORNERY 10,3vINVERT 9,3>DIE
2028-03-02: 8,3vANEW 3,5>SVELTE 5,3vCLERGY 7,3>CAIMAN 1,7>STODGE 9,5vRENTAL
2028-03-03: 7,5>SCRAPE 13,2vDAMSON 10,3>PHIALS 8,8>ADMINS 3,9>ADEPTS 5,5vBATHES
2028-03-04: 1,5>THROBS 6,4>ULCERS 11,3>AMOK 9,3vBEADLE 13,3vOPERAS 14,5vMESON
2028-03-05: 7,5>INFIRM 11,4>OAKEN 7,6>TOAD 4,7>OPTS 4,5vABODES
2028-03-06: 1,5>ANGLER 1,5vAGEIST 6,4>ENLIST 10,4vSTRUM 9,6>PRONG 13,7>ORB 9,2vUNI
2028-03-07: 2,6>TENTHS 1,5>DIRE 7,7>OINKED 11,6>HINGS
2028-03-08: 10,4>DEFOGS 13,2vEMO 12,4vFALLEN 10,8>ADEPTS 5,7>ESCORT 3,8>GYM 7,5>ALTO
2028-03-09: 9,4>ABSENT 12,5>RUIN 4,5>YACHTS 1,6>MYNAS
2028-03-10: 4,6>LUSTRE 9,7>MYNA 4,3vCUTLET 3,4>DUDE 12,3vCAIMAN 9,3>WEBCAM 10,5>ALIGHT 1,8>INSTEP 1,5vDOPIER
2028-03-11: 11,4>SCAMP 13,2vDEADLY 9,6>TWILL 11,2vMISHIT 4,7>SAFARI 1,8>ERGOT 6,3vSCARF 4,4>BECKON 1,5vARGENT
2028-03-12: 1,4>TRACT 5,5>ALSO 8,4>DOCILE 11,5>DAMPS
2028-03-13: 9,5>BEHEST 15,5vSCARP 5,6>COOKER 6,3vEXPORT 4,4>WAXEN 1,5>LOGE 5,3>YE
2028-03-14: 7,6>EDGY 4,7>COAX 10,5>BYTE 13,4vPENCE 4,6vSCRIM 1,6>COLS 2,5vVOWELS 6,7vACED 12,7>ACTS
2028-03-15: 2,3>GAWP 3,3vANTI 5,4>AUNT 1,6>WHINER 8,4vTONGUE 8,6>NAPE 11,5vGENTLE
2028-03-16: 8,5>OMELET 13,4>AWN 4,6>FEIGN 2,5>GLIB 7,4>BEAM 1,6>NO
2028-03-17: 7,3>DRONED 11,2vDELLS 7,5>SIMILE 3,6>RETROD 1,5>IDEM 1,4vDIKTAT 1,8>AWEIGH 11,6>SMOGS 13,6vOVUM
2028-03-18: 7,4>SLYLY 7,2vINSERT 2,8>NASALS 2,6>ORATOR 7,7>TAKERS 12,6>ANTS
2028-03-19: 11,6>CLANG 11,2vCOMIC 6,4>MAGNUM 2,5>WONTED 10,3vHUM 2,5vWILTS
2028-03-20: 1,4>ELECTS 1,5>MOM 6,3>IDOL 8,3vORDER 8,5>DABBLE 4,6>CURIES 14,2vLOOSEN 11,7>FAWNS
2028-03-21: 10,4>SHAMED 9,3vMARMOT 12,2vCHAD 7,7>EGOIST 4,5>PARLOR 1,6>GROIN 2,3vGARRET
2028-03-22: 4,6>BOSSED 8,5>HANDS 5,3vINDOOR 12,4>ALPS 1,4>TRUANT 3,2vHAUL
2028-03-23: 8,4>LEARN 10,3vBAD 7,5>POND 12,3>OILY 2,6>TATAMI 1,7>COHO
2028-03-24: 5,6>DEFORM 10,7>APPEAR 8,5vSONNY 1,5>DICTA 2,2vAGEISM 14,4vABOARD 5,5vADDLES
2028-03-25: 8,6>BLONDS 13,5>AFT 10,4vENOUGH 5,4>ACHENE 1,5>LOONS 3,4vROVER 7,3vOHS
2028-03-26: 1,3>BYRES 5,4>OF 6,5>ARBORS 11,4>ALLAY 14,4vATRIAL
2028-03-27: 1,5>PRINTS 6,4>ASHCAN 11,4vNEXT 3,2vFLAILS
2028-03-28: 10,4>DEPORT 11,5>HIRE 6,3>VISTA 7,2vGIRTS 3,6>COXES 3,6vCOIN 1,8>BEING 1,6vCUBIC 4,5>DEBT
2028-03-29: 7,5>PSST 7,2vCOMPEL 2,6>UNDONE 10,4>ICEBOX 12,5>HEN 2,5vOUSTED
2028-03-30: 10,6>DODGEM 6,5>HENNAS 6,2vDASHER 3,3>DYNAMO 1,4>SHOE 8,2vCORNEA
2028-03-31: 1,6>BATONS 6,5>APRONS 11,3vMISFIT 11,7>INPUT 2,5vDAMSON 9,4vNOSILY
2028-04-01: 12,4>OMIT 8,5>AGLOW 4,6>DONUT 1,5>BANI 2,4>PEA 11,5vOPENLY 6,7>UP
2028-04-02: 1,2>MISHIT 2,2vISOBAR 6,2vTUPLE 4,5>BELCH 4,5vBODKIN 1,9>ATRIAL 8,5vHIGHER 8,7>GABBY 12,3vFORAYS
2028-04-03: 1,3>BLOWER 5,2vFED 3,2vCOAT 1,3vBRICK 4,5vADRIFT 3,7>ARDORS 8,6>UNISON 12,5>GALL
2028-04-04: 7,4>TRANCE 3,3>MANTA 1,4>SKEW 13,4vSLUMP 11,7>TEMPT
2028-04-05: 1,6>LAMBDA 6,5>PITONS 2,4vADAGES 7,3vPRISON 7,7>OPTION 12,6>ANKH
2028-04-06: 1,5>STAT 4,4>INDIE 7,5>DREAMS 9,5vELDEST 12,5vSAVING 11,8>GIRTS
2028-04-07: 9,5>STRAYS 14,5vSELDOM 9,8>FLUTED 6,7>ALSO 6,5vINANER 3,5>AEGIS
2028-04-08: 4,5>CRAMPS 6,4vCAPON 1,8>CAREEN 3,6vFARMS 8,3vMOPPET 8,3>MAGGOT 12,2>HALF
2028-04-09: 8,5>BROTHS 13,4>ACT 8,4vABOUND 4,4>DELTA 1,5>INFO 1,4vKIPPER
2028-04-10: 6,5>SCHOOL 9,3vELODEA 2,6>INTRO 3,6vNYLON 8,4>ALT 8,7>BEAKER 12,3vMESHED
2028-04-11: 1,4>HATPIN 4,5>ANORAK 8,5vAFIELD 7,9>PLOUGH 12,4vCLENCH 10,7>INNATE
2028-04-12: 8,5>TODDLE 4,6>SPADIX 13,4>WRY 6,3vALPACA
2028-04-13: 1,5>PYX 3,4>ANKH 7,4vSHROUD 6,6>DRYERS 11,6vSALLY
2028-04-14: 1,3>CONCHS 2,2vBOA 5,2vCHAFED 2,6>HOMEYS 7,5>APTEST 10,5vEGOISM 10,8>IMBUED 13,6vEXULT
2028-04-15: 3,5>SLUDGE 8,4>RAVELS 5,4vCUPPAS 13,3>UGH 1,4>PSI
2028-04-16: 4,5>DOFFED 8,5vELFIN 5,5vOLDISH 9,4>APPEAR 11,5>ANTED 1,4>MYNA
2028-04-17: 1,4>PRESS 5,5>OLD 7,6>ORAL 7,6>ORALS 11,5>URN 13,4>END
2028-04-18: 2,4>DIKTAT 7,5>ADORNS 1,3>BIT 12,4>UGLY 9,5vOPENER
2028-04-19: 5,4>GORGED 2,5>TENOR 1,6>BOX 10,5>OPALS 12,4vPAWING 14,5vSPOORS
2028-04-20: 7,7>CENTS 8,5vRUEFUL 5,5>GARRET 6,2vFATAL 2,3>HOWDAH 1,4>MANE 8,10>LAWMAN 13,5vHASTEN
2028-04-21: 1,3>DYED 3,4>NOBLE 7,4vEXCEPT 5,7>AGENDA 10,6>FONDLY
2028-04-22: 11,6>PSST 14,4vNOTCH 9,4>HASTEN 4,5>OPPOSE 1,6>LIEF 2,5vFIANCE 2,7>ANTLER 1,10>PEEWIT
2028-04-23: 5,4>ENLIST 8,3vFINITE 3,8>MOGGIE 1,7>DRAT 8,6>ICKIER 11,5vHI 12,3vFLEECY
2028-04-24: 8,4>CHANCE 13,4vESPIES 8,4vCHASED 5,6>ERRANT 1,5>WORRY 11,7>FEINT
2028-04-25: 1,6>DREAMS 3,2vANGLE 6,2vALUMS 5,4>DUCAT 8,5>HALING 11,4vFINS 10,5vLEAPER 10,9>ENVIES
2028-04-26: 1,5>BORERS 4,4>MEANS 8,3>ID 6,2vCLASP 10,3vSHEET 10,6>EXHALE 15,2vGLOVE
2028-04-27: 1,4>GROCER 5,5>MELONS 3,2vADOPTS 8,2vDEPORT 8,7>TENONS 12,6>AIMS
2028-04-28: 11,4>ARCS 6,3>SACRUM 7,2vPAWN 4,6>HEMS 14,5>OH 1,7>LAXER
2028-04-29: 3,3>CANDLE 8,2vDETAIN 9,7vUNTO 8,5>ABOARD 4,9>BILLET 5,2vENDING 1,5>PATOIS 2,4vFACIAL
2028-04-30: 4,5>BRONCS 9,4>UNSOLD 4,5vBOMB 1,6>TACO 9,3>MAID 14,5>OH 2,3vARCANE
2028-05-01: 11,5>BRINY 13,4vCITED 10,7>HEREON 10,6vSHIMS 8,6>ENS 6,7>BAR 5,9>POGROM 6,7vBLOB
2028-05-02: 1,5>SCRAG 1,4vASCOTS 1,7>ONIONS 6,6>IRE 8,7>RAGTAG 12,3vNOUGAT 11,5>FURRY
2028-05-03: 7,4>FOGY 4,3>SEMI 2,4>FROM 9,4vGOINGS 8,6>DITHER 1,5>NAE
2028-05-04: 1,4>DROWNS 3,3vFOGIES 6,5>OWL 8,6>ARROWS 11,5>GAINS
2028-05-05: 10,6>FICHES 14,5vLETHAL 6,5>GUSTO 7,2vENDURE 2,6>SUITOR 4,3vAGEIST
2028-05-06: 1,3>EMBERS 6,4>OINKS 2,5>CLOMPS 1,4>HI 10,4vSIGNOR 4,2vDEMO 5,10>COMETS
2028-05-07: 5,4>ANNOYS 5,5>DOUR 7,3vUNUSED 7,8>DOCILE 12,5vTYPE 10,6>OXYGEN 14,5vHEGIRA 3,7>HASTED 1,8>SLAM
2028-05-08: 1,4>BINMAN 2,3>TAUT 6,4vNODS 6,6>DIFF 8,3vGOLFER 7,8>ARC 8,4>OVOID 2,3vTIBIA 10,2vBIOPSY
2028-05-09: 1,5>SPORTY 6,6>ERUCT 3,4>TEAL 10,7>ALBINO 13,4vCAGING 8,2vAVENUE
2028-05-10: 6,4>CLENCH 11,5>OPT 6,4vCLOTHE 3,6>BUBO 2,9>SKIVE 11,4vHOTTER 11,7>THEWS 4,8vBIO
2028-05-11: 11,4>BAHTS 9,5>SPED 5,6>RONDO 3,5>THETA 1,6>SEA
2028-05-12: 1,5>DRAFTS 6,4>ADROIT 10,3>MINDS 14,4>OR
2028-05-13: 1,6>PSST 4,5>AMPS 7,6>ONLY 9,3vBILLET 8,4>FINER 9,8>TUNDRA 14,5vALKALI
2028-05-14: 1,4>SHY 3,5>ELDERS 8,5vSNAPPY 6,4vAERIES
2028-05-15: 10,4>CHARTS 10,4vCOWPAT 5,6>SHADOW 2,7>HALO 1,6>DOT 7,5vGAP
2028-05-16: 1,4>ADDERS 6,5>ORNATE 1,4vANSWER 11,2vAPSES 11,3>PANTO 13,3vNOTING
2028-05-17: 3,4>ADAPTS 5,2vCLANGS 2,6>LINGER 1,5vACHIER 8,3>AMIGO 8,5>PEATY 12,6>AMEN 14,4vAPEXES
2028-05-18: 7,5>PRONTO 3,6>DELTA 9,4>NOISES 4,5vBENIGN 14,3>AD 1,8>ORBIT
2028-05-19: 4,6>BLUET 8,7>ONTO 10,3vEVICTS 9,3>HELPED 13,4>HOD 1,7>BANE 9,5>DIMS
2028-05-20: 10,4>CRUSES 12,2vROUGH 10,4vCHAFES 6,5>SYLPH 6,3vMESSY 5,9>HENNAS
2028-05-21: 6,5>CRAFTS 8,5vALMOST 11,4>ADDER 6,4vACMES 1,7>FETTLE 2,5vANEMIC
2028-05-22: 9,3vFINEST 8,6>RERUNS 13,6vSIFT 10,9>PHOTON 4,7>BELIES 5,3vAIRMEN 1,4>INLAID 12,7>OIKS
2028-05-23: 5,5>AMBLED 1,4>GOBBLE 9,5vERRAND 9,8>ADMINS 12,5vATRIUM 2,3vCOAXES
2028-05-24: 4,6>CODERS 9,5>ALKYD 4,6vCOBS 12,4>BARD
2028-05-25: 5,5>LYNCH 9,4>ELFIN 12,3>TACK 3,6>ETA 3,4vDEEDS
2028-05-26: 1,3>SMOTE 3,2vGONGS 5,4>HALVED 9,5>MOTLEY 6,4vAPATHY 10,3>AGEIST
2028-05-27: 3,5>HABITS 1,4>SHUT 1,2vCASTER 5,5vBADDIE 5,7>DOTERS 10,5vLISTED
2028-05-28: 8,5>EXCELS 13,4>AND 4,6>BRUSH 1,7>TYRE 6,3vDONUTS
2028-05-29: 1,6>FANCY 5,7>OFT 7,6>ITS 9,7>OWLS 12,8>OPEN 14,4vCANOED
2028-05-30: 9,5>SENTRY 5,6>GECKO 14,6>EM 7,4vBICEPS 3,8>BLOOPS 3,5vSUNBED
2028-05-31: 2,5>PARTY 6,4>MELON 9,3>DIGGER 13,4>MET 7,2vALE 1,6>FA
2028-06-01: 7,2vBARMY 5,3>DOABLE 10,3vETUDE 9,7>WEIRDO 10,4>TIGHTS 4,8>BRIDGE 6,7vLINE
2028-06-02: 7,6>INWARD 12,7>OLES 12,5>APPS 8,5vANYONE 3,9>NUBBIN 5,6vTRIBE
2028-06-03: 10,4>TICKET 6,3>SMILAX 8,2vAIDING 3,7>BAAING 5,4vRETAIL 1,5>BASTE 2,4>HAIR
2028-06-04: 8,5>DEPTH 8,5vDIRT 3,7>BURSAR 4,5vGLUED 11,4>AUGHT 1,5>DODGEM 2,2vCOCOA 7,6vTAIL
2028-06-05: 8,6>BELLE 12,5>HON 3,7>CODIFY 12,4>SLAY 6,4vBOVINE 4,9>EXERTS
2028-06-06: 4,6>ENROLS 9,5>APPEND 4,7>HOER 15,5vSINFUL 7,8>EXHORT 2,9>RIPENS 1,8>OOH
2028-06-07: 1,4>THRONG 4,4vOWNER 4,6>NIMBY 8,5>MESON 11,4>SOPPY 9,2vBOLE
2028-06-08: 9,5>HEALTH 8,6>FORT 15,5vYELLOW 4,7>PASHA 8,8>REGENT 4,4vLIPPY 3,8vMY
2028-06-09: 4,6>LEMONS 7,5>DEIST 1,7>COLON 11,3vUNTOLD 2,4vPAYOUT 10,7>PLOVER
2028-06-10: 7,6>KENNED 12,5>ALAS 11,6vEDITS 8,4vGEES 7,6vKITED 3,7>MANTIS 1,6>SPA
2028-06-11: 2,5>FANDOM 6,6>WISEST 1,4>BOT 10,3vGEYSER 9,4>FEIGN 10,7>EASING
2028-06-12: 6,6>SORTA 5,5>KAYO 10,7>TERMLY 6,4vCASUAL 1,9>OXTAIL 12,3vBEFORE 1,4vFOREGO
2028-06-13: 5,4>LYNX 8,5>ITS 10,6>ORNERY 13,2vCOMPEL 3,6>LETUPS 4,5vDEN 3,6vLEG 10,5vSOCKET 1,7>GLEN
2028-06-14: 2,5>WORLD 1,6>WE 6,4>AGENT 10,5>OKAYED 14,3vKNELT
2028-06-15: 10,5>HOCKS 8,6>EGO 14,4>IN 8,3vLOWEST 3,7>STYLES 4,3>FOXILY 10,7>EAGLES 4,3vFLOATS 3,7vSALT
2028-06-16: 2,5>PSHAWS 7,4>ALPS 1,6>TI 2,7>COERCE 9,4vPOTATO 9,7>AWOKEN 11,5vCLOGS 11,5>CRYPT
2028-06-17: 1,6>PLANTS 3,4vABATES 6,7>ONLINE 11,6>HANDS 9,3vIRONIC
2028-06-18: 8,4>PLANTS 13,5>ODD 3,5>GENERA 6,6>RESELL 3,2vCOUGAR 1,6>CHAR
2028-06-19: 1,4>LYRIC 4,4vIMPEL 3,7>NEWEST 7,4vWAISTS 7,5>ALMOST 10,6>ROILS 14,4vMESSY
2028-06-20: 5,6>RATBAG 1,5>FILLET 1,3vSAFARI 3,2vCELLOS 1,3>SHE 10,5vEGGS
2028-06-21: 12,4>GERM 10,5>UPON 10,4vMULCT 11,3>LED
2028-06-22: 7,6>STRUM 11,7>ELF 6,5>MI 13,5vGIFTS 9,5vBRIBER 4,7>OVUM 4,5vSTOKES
2028-06-23: 11,6>DARTS 9,5>BRIM 4,6>CHROME 7,4vTOOTLE 2,8>POTFUL 3,7vGOAL
2028-06-24: 6,4>STRAND 11,2vBADMEN 2,5>RECTO 3,5vENROLS 11,5>MALTS
2028-06-25: 4,5>CONMAN 5,4vOOHS 1,7>FLAWS 8,3vCOAXER 7,7>BELUGA 12,4vFINALS 10,6vGUEST
2028-06-26: 1,5>BREWED 5,4>HILT 8,5>ANONS 12,6>ORAL 14,2vAIRMAN
2028-06-27: 1,5>CLASPS 6,6>OH 7,7>ELOPED 11,3vGADGET 10,4>WARMTH 9,5vBLOWER
2028-06-28: 3,6>DERMAL 1,5>BLAH 7,7>DOLTS 11,6>ICTUS
2028-06-29: 11,6>FASTS 11,6vFILTH 7,7>DOMAIN 4,8>REDONE 3,7>BOY 7,10>DEATHS 4,5vPOORLY 1,5>TRIPOS 2,2vHAIRS
2028-06-30: 3,5>ASPENS 6,4vDECANT 1,7>SHEILA 8,4>ANNALS 11,5>HOOT 6,8>NIGGLE 14,6>OH
2028-07-01: 9,4>FELLER 13,3>WET 10,4vELITES 6,6>PRELIM 10,7>TAROTS 6,8>AIRBED 2,5>BROGUE 4,4vLOGON 1,9>AMPS
2028-07-02: 9,4>GHETTO 13,5>ARK 8,6>PALLOR 8,5vSPORE 3,5>FUTONS 1,4>PHI
2028-07-03: 1,5>GINGER 6,4>OTHERS 11,5>OWNS 8,5>IN 13,4>AID
2028-07-04: 6,5>CONKED 10,3vEMEND 10,7>DETOX 13,6>GEL 5,3>BOOTEE 7,5vOBLIGE 4,8>ATRIAL 5,6vKITH
2028-07-05: 11,4>BRINY 12,3vGROINS 8,6>STYLI 7,7>HO 4,8>UNIONS 10,5vMY 1,9>DOTS
2028-07-06: 5,3vSPRUCE 3,3>FASTEN 1,2>LOO 5,7>CRYPTS 10,6>ANNALS 13,5vDAGGER
2028-07-07: 4,5>BATTLE 9,6>MEMOIR 12,3vCANONS 1,6>CITE 2,5vPIROGI 10,4>SWAIN
2028-07-08: 7,5>PIGSTY 5,6>LEIS 2,7>HOBO 3,6vDOGGY 1,9>EGGING 11,2vCENTER 10,3>FEINTS
2028-07-09: 5,5>FLINTS 7,3vELITES 1,4>STENO 6,7>GEDDIT 11,6vNTH
2028-07-10: 5,4>PRYING 8,2vPAINTS 1,5>DHOTI 8,6>TAMERS 11,5>HEARD
2028-07-11: 5,5>ADRIFT 8,4>POINT 5,5vALPACA 11,3>OILED 14,2vMENIAL 1,8>FACIAL
2028-07-12: 1,4>SYNCS 5,5>OTTER 8,4vBERGS 8,8>SWAMIS 11,7>EXALT
2028-07-13: 1,7>ANGER 1,4vBANANA 5,6>ERGS 8,3vDIDST 5,4>AWAIT 8,7>TITLE 12,3vFLAKES 11,5>MAFIA
2028-07-14: 5,6>PARENT 10,5>ILLS 13,6>ORB 6,5vPACK 3,8>DUCKS
2028-07-15: 1,6>APPLET 5,7>MODALS 10,8>OATH 12,7>IAMB 1,2vENTRAP 8,4vCOPAY
2028-07-16: 9,5>BLENDS 11,4vDEN 13,4>AIR 10,5vLATEST 5,7>ASCENT 8,6vLEPTA
2028-07-17: 7,6>MENSCH 2,5>GOTCHA 12,5>EYED 2,5vGIRLY
2028-07-18: 7,5>RIPPLY 8,4vAIRBED 8,8>EOLIAN 13,7>ARM 5,7>LIMB 6,6vHIRES 1,8>TENSOR
2028-07-19: 1,2>BYTES 4,2vEMAIL 3,4>PADDLE 8,5>RUTTY 12,4>BILL
2028-07-20: 12,2>GYM 14,3>AH 11,3>LO 15,3vHEFTY 10,4>LA 6,5>UNTROD 6,3vDOUBLY
2028-07-21: 3,6>FALCON 7,5>LOX 9,4>ELVERS 12,4vELFISH 3,4vLEFTY 1,5>LYE
2028-07-22: 10,3>ALIGHT 12,2vBINARY 9,5>META 7,6>SPIN 7,6vSLIER 6,9>DEMURS 2,7>ATONAL 4,4vPRIONS
2028-07-23: 1,6>RANDOM 5,5>DANISH 2,3vARCANE 10,6>ELBOWS 13,4vOVOID
2028-07-24: 6,3vAGENTS 6,5>ELFISH 6,3>AD 5,8vANT 11,4>ARMY 13,5>ION
2028-07-25: 1,5>SHORTS 3,3vATONES 2,7>HELPER 7,6>ENOUGH 9,4vBIOTIN 8,9>ANTLER 12,8>MELT 8,8vPAD
2028-07-26: 10,5>EARTHY 5,6>TENDON 1,7>VISTA 6,4>EMPTY 2,4vFAXING 10,7>SCAMPI 2,5>ADHERE
2028-07-27: 8,5>DIPSOS 12,6>FORM 8,4vADMIN 6,6>HYMN 4,8>ALIENS 5,7vPLOP
2028-07-28: 6,5>TRIBAL 8,5vINDOOR 10,5vAPPLE 3,4>YETI 1,5>BRA 10,7>PELVIC 14,5vANIONS
2028-07-29: 1,4>SCRAG 4,4vATTUNE 4,6>TALKER 9,4vENRICH 7,4>THEME 9,7>IDLERS
2028-07-30: 6,5>UTTERS 2,4>WIDEN 1,3>TAXI 4,3vIDYLLS 2,7>BALDER 7,5vTURFED 10,4vERRING 10,7>IMPISH 13,3vEARWIG
2028-07-31: 8,5>INNIT 11,4>MARTS 3,6>APRONS 3,2vCOEVAL
2028-08-01: 4,4>ANKLE 8,4vEXCEL 4,3vDAMASK 1,6>NONAGE 9,8vOPE
2028-08-02: 3,4>FICHUS 2,3>PI 7,4vUNFIT 4,7>DEFIED 1,2>NU 9,5vRUDDY 10,9vAT
2028-08-03: 1,4>TORRID 5,3vOILMAN 5,7>AGGRO 2,3vPOTATO 9,6>HARMS 13,5>ILL
2028-08-04: 6,3>ENTRY 6,3vEMBERS 10,2>MULCH 4,6>DAEMON 14,3>AD 5,8>OSTLER
2028-08-05: 11,5>EMPTY 7,4>BESOM 2,5>ELAPSE 2,3vWEENSY
2028-08-06: 7,7>CLANG 9,5vCHAFES 9,5>CLIMES 12,2vGAMMY 4,9>CADDIE 5,6vPAGAN 12,3>ACTS
2028-08-07: 11,6>CLOMP 13,5vGOOEY 9,8>MOVIE 7,7>EWES 2,8>ROOTER 1,7>CENT
2028-08-08: 3,4>GRIMLY 5,2vACIDS 1,5>THO 1,4vSTATUE 8,4vYAMMER 6,7>CAMBER 10,6>WODGES 13,4vAUGHTS
2028-08-09: 10,6>AMPLER 5,7>NEURON 3,6>SKA 14,4vLEES 1,5>POI 5,5>TREND 10,2vBANYAN
2028-08-10: 2,5>THENCE 7,2vALDERS 1,4>TA 7,2>ABOARD 10,2vADS 10,4>SANGS 11,2vROAM 14,5>OF
2028-08-11: 3,6>RENNET 8,5>IFS 10,6>OSTLER 4,4vEMENDS 14,4vEYEING
2028-08-12: 7,4>ADSORB 12,5>EGGS 7,3vVAMP 5,6>HYPE 1,5>PUKKA
2028-08-13: 2,5>HALEST 1,4>DOT 7,4>ASH 9,5>OCULAR 12,5vLAPDOG
2028-08-14: 4,5>BEASTS 1,6>ANGERS 1,5vDARTED 9,3vINSIST 7,7>SASHAY 12,5vSTYLI
2028-08-15: 7,4>RATTLE 12,5>HERD 13,4vSEROUS 2,5>CRADLE 3,5vRANGER
2028-08-16: 5,6>LEGEND 11,3vTOAST 11,5>APSES 1,7>AGGRO 1,4vESTATE 1,4>ENTRY
2028-08-17: 9,5>ACHING 12,6>DUOS 6,4>BLAT 1,5>DANGLE 3,4vANGELS
2028-08-18: 10,4>CLAMPS 11,4vLIMBER 8,6>HELMS 4,7>CANTON 5,5vBEATER 4,5>ABLOOM 1,6>SPARE
2028-08-19: 1,4>FRANCS 3,3vCADETS 6,3>AD 3,7>THRONG 8,5vEGGS 7,5>DEFFER 11,6>NEWLY
2028-08-20: 1,4>HYMNED 5,3vSEASON 5,6>SODDEN 9,5vFEALTY 9,7>AUNTY 13,3vCAMPY 11,4>AVAST
2028-08-21: 4,5>PWNED 7,4>YACHTS 12,3>INNS 1,6>ILEA 1,2vCERVIX
2028-08-22: 6,4>BRIMS 10,5>ORRIS 2,5>OCHRE 13,4>OAK 2,4vGORGON 1,8>LONELY
2028-08-23: 1,4>SPRIGS 4,3vDIETER 1,6>FITTED 6,5>AMPLY 10,4>BOWELS 11,3>SOY
2028-08-24: 4,5>GANNET 1,6>ROBOT 8,2vLEVEE 2,5vCOUPLE 8,6>EAST 11,7>OGLE 6,8>MOPPET
2028-08-25: 11,3>CALMS 12,2vEAGLE 7,6>HOMAGE 4,7>FILO 1,6>SYSOP
2028-08-26: 10,5>ASTERN 5,6>SPHINX 1,5>SUSHI 8,3vADRIFT 2,2vALBUM
2028-08-27: 6,6>GRASPS 3,7>DODO 11,5>URGES 3,5vMODELS 1,6>COOS 8,4vBEAM
2028-08-28: 7,6>FUNNER 4,5>HYPO 12,5vARGUE 5,7>GETS 2,8>RUMOR 10,8>LOUVER 3,6vSLUED
2028-08-29: 5,6>WARREN 2,5>EXTOL 2,5vENVIES 11,2vALMOST 1,8>TI
2028-08-30: 1,5>STYLE 5,4>BAHT 6,3>FAIRY 10,4>ELOPES 12,5>WINO
2028-08-31: 1,4>THRIFT 6,3>INNS 9,3vSLY 9,4>LOCUMS 13,4vMORALE 10,6>FAIRER 10,8>BALLET 11,6vALARM
2028-09-01: 1,4>CANST 2,5>DUO 1,6>GOSPEL 6,7>ADVENT 9,3vPELLET 9,5>LAYUP 7,3>EXPO 12,2vCLOUD
2028-09-02: 7,4>DOLING 8,3vCOASTS 12,5>OWED 14,4vBEATEN 3,6>CHAMPS 3,3>UREMIC 5,3vEXPAND
2028-09-03: 1,4>THERM 3,5>MEALS 7,4>AIM 9,5>ABBE 12,2vCOGENT 10,3>WRONGS
2028-09-04: 7,5>BARREL 11,6>HATE 8,2vAGHAST 11,6>HATED 5,3>DOGGY 3,4>DHOW 4,4vHOLISM
2028-09-05: 1,5>DWELL 5,6>ONTO 8,5vFOIST 8,8>SWATHS 13,4vARGOSY 10,4>SPRANG
2028-09-06: 6,5>DIPPED 2,4>BURSA 10,4>HASH 3,4vUNABLE 13,3>ACT
2028-09-07: 7,5>SHREW 11,4>ANEW 13,5>HEW 8,2vMUSHED 5,7>FOODS 5,5vTUFTS 1,5>BLEAT 3,4vDEDUCT
2028-09-08: 1,5>CRIMP 5,4>UNTO 7,5>AFTER 10,4>HOOPLA 15,4vARGENT
2028-09-09: 1,4>RHINOS 6,4vSEDGE 5,8>HELLOS 9,7>HIM 10,6>DEBT 13,5>ID 11,4>PEWIT
2028-09-10: 6,5>AWARDS 3,6>ROUTED 6,5vATILT 5,9vAD 4,9>BATHER 2,4vCOGNAC 9,8>ELAPSE 15,3vBEHIND 13,4>APE
2028-09-11: 13,3>APP 9,4>DAWNS 10,4vACCRUE 5,7>STONER 1,6>BLINI 3,3vATRIA
2028-09-12: 2,4>CRUMBS 3,2vDERMAL 1,6>FRAGS 3,7>LOOPED 7,6>HASPS 11,5>AMPLE 15,3vAGENTS
2028-09-13: 1,4>MIDST 1,4vMODEMS 1,8>MAROON 6,5vDOWNER 3,6>UPTOWN 8,5>ALUMNA 12,6>UMPS 10,2vGROUP
2028-09-14: 9,3vDAFT 4,4>ENIGMA 1,5>MACRO 10,6vANKLE 2,5vADMINS
2028-09-15: 10,5>DRAFTY 7,6>OLEO 6,4>BALSA 8,3vSLALOM 7,8>AMNION 1,5>MUGGLE 2,4vBUTTER
2028-09-16: 6,3>WISHED 2,4>CHIDES 10,3vELEGY 2,4vCRYPTS 1,6>MYRIAD 10,4>LOLCAT
2028-09-17: 9,4>DAFTLY 8,3>HA 14,5>EM 4,5>ANTICS 1,4>DISH 2,3vAIRMEN
2028-09-18: 1,6>SCOWLS 3,5vDORIES 1,9>LIEGES 6,8>INMOST 11,4vNINETY 11,7>EDGES 6,4>COWMAN 14,3vBALLET
2028-09-19: 1,5>DARTS 5,4>ARGOTS 2,3vELAND 8,5>HOOK 9,4vTORT 10,7vOHM
2028-09-20: 1,4>STOLON 5,3>LARGO 9,2vDOLT 10,5vIRONS 9,7>MORBID
2028-09-21: 3,5>ADOPTS 1,4>VITAL 8,4>ISLE 11,3>BAIRN 2,3>HEP
2028-09-22: 1,6>THREAT 6,5>ARMY 9,6>ACCOST 12,5>DAIS 4,3vCOHEIR
2028-09-23: 10,5>HOAXER 7,4>TYKES 7,4vTHRONE 2,9>METTLE 2,5>DOODAH 2,2vFONDLY 7,10>SCOPED 11,2vRESORT 11,3>END
2028-09-24: 1,5>CANS 3,6>OOHS 6,4vANSWER 6,4>AFRESH 9,3>BAAS 1,9>POORER 10,5>PALM 13,6>ERG
2028-09-25: 7,6>SCOOPS 6,5>FA 9,4vCHOWED 3,4>TYPO 1,3>LEA 12,7>ORAL
2028-09-26: 8,6>STARTS 13,5>IDS 9,4vLITHER 5,8>EITHER 6,6vSLIME 1,6>BROWNS 3,3vCHOOSE
2028-09-27: 1,3>WIGGLY 6,4>EDIFY 2,3vINK 8,2vIRIS 10,3>BIRDS 14,3vSHEERS 10,6>CORKED
2028-09-28: 8,4>CALLUS 13,4vSORTS 9,4vAGENCY 5,6>BRAVER 4,9>FELONY 4,7vCAFE 1,8>GAGA
2028-09-29: 8,6>MARTYR 13,5>ELF 9,4vFEASTS 4,8>DIMWIT 4,3vBOPPED 1,5>TORPID
2028-09-30: 11,6>CHESS 11,4vDUCT 6,4>GRAVID 3,5>MEMO 8,4vACCENT 4,4vDETAIL 1,4>GOAD 7,7>TEMPT
2028-10-01: 5,6>ADWARE 2,5>GOTTA 8,7>SEMI 3,3vCLOCK 1,3>PICOTS 10,8>STALER
2028-10-02: 5,6>STRUMS 4,5>CIAO 10,7>OWLS 13,6>URN 5,4vPISTON 1,7>DENOTE 2,3vABATES
2028-10-03: 6,6>BARF 9,5>ODD 11,6>OPALS 13,5vEARFUL 10,10>HALLOW 6,3vIAMBI 2,4>PENMAN 3,3vPERKS
2028-10-04: 10,4>DEIGNS 9,5>TOMS 8,4vCALYX 7,8vALP
2028-10-05: 1,4>DESKS 5,5>OLDIE 8,6>FRACAS 12,6vAMBIT 10,6vANENT
2028-10-06: 9,6>SPRY 12,7>AIMS 6,7>KENO 7,2vBEMUSE 4,2>MAYBES 1,3>HAVEN 2,3vAPPALL 5,5>NOUN
2028-10-07: 2,6>NTH 4,5>ALIGN 8,6>UGLY 11,5>MOTET 6,4vDIVINE 12,2vHOBO 1,5>HE
2028-10-08: 5,4>METTLE 10,5>RESOWS 7,6>ALIGN 1,3>BREVE 3,2vDENIED
2028-10-09: 1,4>MORPH 2,4vORMOLU 5,5>AUTISM 8,4vKIWI 10,6>EXPORT 13,4vBLOOMS
2028-10-10: 1,5>BELTS 1,6>EMO 3,7>TORRID 7,6vCITED 5,4>AFFECT 10,3>ALTARS 13,3vARROWS
2028-10-11: 9,5>ANTLER 12,6>AMEN 5,4>GUSTY 1,5>INTRO 1,5vIFS
2028-10-12: 11,4>ODDLY 12,4vDENT 11,7vALTS 6,9>SONNET 7,6vWIDOW 3,7>PASTIE 4,4vENTAIL 2,4>PREFAB 2,4vPRY
2028-10-13: 7,5>ABSENT 2,6>FOISTS 10,5vELVERS 12,6>OBIS 4,5vPIGPEN 14,3vBEFIT
2028-10-14: 7,4>WIDTHS 3,5>SHINE 6,5vNEXT 11,3>OAT 10,2>COMING 1,6>SLOE
2028-10-15: 1,5>BAHTS 3,5vHANGUP 3,8>GENTLY 8,7vTYKE 9,3vSUSHI 8,4>PURIFY 12,4vFOWLS 11,2vAXIS
2028-10-16: 1,4>SNORTS 3,4vORBIT 3,6>BELIES 8,4vLISPER 7,8>HELMET 12,7>ARES 14,3vWHINED
2028-10-17: 4,5>SWATHS 1,4>YETI 2,4vECHOES 6,5vANEMIA 4,3>DEMODE 2,7>OUSTED 6,9>ICEBOX 11,5vINDEX 11,7>DRAWN
2028-10-18: 4,6>BLONDE 6,5>LOAM 1,7>TYKE 10,6vSHIM 7,8>BLUING 10,9>MOONED 5,10>BRIEFS 11,2vCANST 10,4>SNARED
2028-10-19: 10,4>COMETS 13,4vEMOTE 10,4vCOCCUS 6,5>HYDRO 1,4>SCYTHE
2028-10-20: 6,6>LARCH 10,5>ELITES 3,7>UNDONE 1,6>ISM 1,3vCASINO
2028-10-21: 4,4>NINTH 8,5>AMIGO 12,3vTOOTH 5,3vDIRNDL 1,9>BRAISE 13,6vOAKEN
2028-10-22: 7,6>THORAX 11,5>MONTH 3,5>GONNA 4,3vABORTS
2028-10-23: 1,5>THIRST 6,4>ANGLER 2,4>OHO 11,3vDRINK 9,6>INNATE 4,7>CAFTAN 11,3vDRINKS
2028-10-24: 7,4>CARDS 11,5>ORB 13,6>END 8,3vBAITED 7,6vIMAMS 5,8>LEADEN 5,3vATRIAL
2028-10-25: 2,4>PANDA 6,5>HEXES 9,4>BILLOW 13,3>TAD 1,5>TI
2028-10-26: 12,3>ALPS 12,3vALLOT 7,6>HERETO 5,7>SHIN
2028-10-27: 6,4>DARNER 10,5>HELLOS 7,3vHATPIN 3,7>NEWBIE 11,6>GOOF 1,6>PLEB
2028-10-28: 10,3>BAIRNS 12,2vWITHIN 10,3vBELLS 5,7>SHOCKS 7,4vBEFOGS 2,5>SPATHE 1,4>MI
2028-10-29: 11,4>DRAFT 12,3vFRIGHT 7,7>ENMESH 10,5vDREAMT 7,6vTEDDY
2028-10-30: 11,4>TEMPT 8,5>ADMIRE 4,4>CRIMP 4,4vCHORD 3,6vDEIGN 6,3>MASER
2028-10-31: 10,3vDAVIT 5,3>FOGGED 9,4>HAMLET 3,2>FRO 1,3>SPA 12,4vLEANT
2028-11-01: 8,4>GAMINS 9,3>TUX 13,4vSINCE 11,6>ANNEX 5,5>BESOT 5,5vBANKS 2,6>DREAR
2028-11-02: 1,4>CHANGE 6,5>MOONED 3,3vKAYAKS 7,5vOUTBID 7,9>INFECT 12,10>OGLE 14,5vINFILL 13,8>FIR
2028-11-03: 3,5>DRIFTS 8,4>ID 1,4>ETA 1,2vUNEVEN 9,3>AGLOW 12,2>DOCS
2028-11-04: 2,5>LARYNX 7,4vEXTRA 7,8>ALIGNS 11,7>OILS 3,5vAGGRO 9,6vAGILE 14,6>AN
2028-11-05: 10,4>SHILLS 10,4vSKYING 6,6>TALKY 5,7>COT 10,7>INDUCE 3,7>ASCOT 4,2vDOWERS 1,5>ASTER
2028-11-06: 9,6>DRIEST 11,3vBOVINE 6,8>HANKIE 2,7>HORSEY 1,8>FINE 10,4>HOURLY
2028-11-07: 10,6>STOMPS 12,5vDOUSED 7,5>ANTI 2,4>TARIFF 1,5>POXES
2028-11-08: 5,5>CHURNS 6,4>ONE 10,2vHOISTS 10,7>STRAYS 5,5vCLOTHE 1,6>LAPEL 2,4vHOAXER
2028-11-09: 3,4>DISMAL 6,5>ADORNS 1,6>BLEATS 2,5vBLOBS 10,4>EIGHTY
2028-11-10: 9,6>TICKLE 5,5>DOGMA 3,4>STAT 15,2vBEMIRE 1,6>SALOON
2028-11-11: 7,3>FAINTS 12,2>ALES 7,3vFETING 3,4>DELVED 1,5>PROMO
2028-11-12: 12,4>ARCS 12,3vMASK 8,6>FRACK 9,5vARUMS 7,7>FAUN 8,9vAH
2028-11-13: 6,6>PLANTS 11,5>ARCH 8,5vBALLET 3,8>ENROLL 14,4>EH 3,4vACUMEN
2028-11-14: 10,5>TRENDY 8,6>SHIER 4,7>STENO 1,6>MESA 2,5vDETOUR 6,8>ROLLED
2028-11-15: 10,5>ANNALS 5,6>CAMPED 6,4vGRAPES 2,8>ELITES 4,7vHIES
2028-11-16: 10,3>MANTRA 10,3vMYTH 15,2vKAOLIN 5,5>DEPORT 5,5vDECLAW 1,6>ARTIER
2028-11-17: 1,5>CADET 4,4>HILL 7,2vPELLET 7,7>TORSO 11,5vFROLIC 8,9>CERISE
2028-11-18: 4,3>PRINCE 10,3vSANDER 6,3vINTACT 9,5>GNARLS 11,7vMELT 3,7>SPECS 1,6>YOU 2,4vFRO
2028-11-19: 10,4>DOTTED 7,5>KENO 8,4vBEFIT 6,7>SHINES 14,4vESTATE 4,6>PHI 1,7>FORA 1,5>WHOSO
2028-11-20: 4,5>TOGGLE 9,4>YEGGS 5,4vTOOT 13,5>OWN 1,7>PARITY 1,2vDEWLAP
2028-11-21: 7,5>AMPS 10,4vPSIS 9,7vALTO 4,8>DISTAL 5,4vALIBIS 2,4>OFFAL 1,5>KRAAL
2028-11-22: 1,5>PINYON 5,4>GOFERS 10,3>IDLERS 2,5vINCOME 13,2vHEATH
2028-11-23: 9,3>REHUNG 9,2vFRAMER 7,4>AYAH 7,2vCHAMP 4,8>GASHES 13,4>OOH 6,5vAUKS 8,8vECU
2028-11-24: 7,6>INDENT 3,5>GRIST 1,6>BRO 12,5>ARKS 5,4vPIXELS 10,3vABSENT
2028-11-25: 7,5>SCONCE 12,4vDELLS 5,4>ETA 2,5>IMAM 2,4vBILKED 1,7>SKIVE
2028-11-26: 4,6>EARTHY 5,4vINANER 2,8>ALLEGE 1,4>ENTAIL 2,4vNORMAL 7,9>MERGE 11,10>NODAL 13,5vKIPPED 11,6>TRIAL
2028-11-27: 6,5>HORRID 1,4>ASTHMA 1,4vACUTER 10,3vBOILER 10,7>EMITS 12,6vDINAR
2028-11-28: 1,6>SNARFS 6,5>AVER 3,3vPUPATE 9,4>EBONY 11,3>TOMES
2028-11-29: 1,6>SPRAWL 4,4vBEAD 4,4>BIOTIN 9,5>OTHER 12,4vMELLOW 6,3>SAX 9,7>CURLEW 15,2vSTALKS
2028-11-30: 3,6>RANTS 1,5>BRO 7,5>IRON 10,4>ADEPTS 12,3vDEMONS
2028-12-01: 1,3>BARD 2,2vPAMPAS 2,5>PORING 6,3vAMNION 6,9>SANDY 9,4vROOTED 9,7>TOOTED 11,8>NIX
2028-12-02: 12,6>ERRS 8,7>SWATH 10,5vBRAYED 8,5>ALBS 4,4>SNARF 2,5>ADO 1,6>AXON 1,6vAFTER
2028-12-03: 12,3>BENT 10,4>WREN 12,3vBEFIT 6,5>CADGE 7,5vAMOEBA 4,8>MAKEUP 4,3vTHEISM 1,6>REFIT
2028-12-04: 9,5>CROWNS 13,4>EAT 9,5vCESIUM 4,6>SCRAPE 9,7>SELDOM 1,5>SAGA 2,5vACCENT
2028-12-05: 5,7>TWANG 10,2vHOGANS 8,3>PROMOS 12,4>NORM 2,6>DONA 9,5vLOGOUT 1,5>PALATE
2028-12-06: 5,6>ADDICT 1,5>SCOWL 3,4vDORIES 9,5vOCTETS 9,8>EMPIRE 12,4vOUTHIT
2028-12-07: 5,6>TENTH 9,5>OCHER 4,5>PI 12,6>NEWT 7,4vFANNED 3,8>LEAPER 3,6vSPLAT 1,9>DEAN
2028-12-08: 8,4>ANGLED 3,5>GROWTH 12,3>RACK 4,4vERASER 1,6>GROAN
2028-12-09: 7,5>MESONS 12,4>IMPS 3,6>OUTTA 4,6vURN
2028-12-10: 9,4>PROFS 5,5>FLORA 1,6>EXTRA 11,3>DIALS 1,5vBEGONE
2028-12-11: 5,5vCLERK 2,5>EXACTS 7,6>OGLERS 10,3vAFTER 9,3>CACAO 1,7>GOTTEN 12,5>INKS
2028-12-12: 2,4>APTLY 1,4>RAPTLY 6,5>OWLS 9,6>OX 9,7>PIGGY 13,8>END
2028-12-13: 1,5>RATTLE 6,6>RABIES 9,5>TRACKS 2,5vAGENTS 14,6>ON
2028-12-14: 3,4>MADCAP 7,5>TIFF 4,3vRABBLE 11,5vSPRAWL 1,6>FORBID 7,8>ICECAP
2028-12-15: 2,5>THRONG 7,6>OPING 1,6>ROE 5,4>TOASTY 11,6vGAB 9,4vTOILER 5,9>REBORN
2028-12-16: 10,2>AORTIC 10,2vALLEGE 6,4>ENFOLD 1,5>BLOTCH 14,2vIRONED 3,4vCOLLIE
2028-12-17: 5,6>DRAFT 9,7>ANENT 5,6vDULLS 7,5vPANAMA 11,6>HOIST
2028-12-18: 3,4>WINTRY 8,5>AWNS 1,5>SPED 11,6>ORGAN
2028-12-19: 11,5>ADS 6,6>LAMERS 9,5vDELTAS 5,3vTURFY 3,3>ROTATE 13,4>AIL 4,7vBLOC
2028-12-20: 7,6>HOTBOX 11,5>DARNS 3,7>BECKON 4,3vAERIES
2028-12-21: 9,5>TRIPLE 15,5vDRINKS 5,6>STYLI 2,7>MONO 1,8>HERON
2028-12-22: 10,4>RAGTAG 14,3vRADII 10,3vPREPS 5,7>FRISKS 1,6>WHOSO 7,4vDENIMS
2028-12-23: 12,4>GELS 14,3vALLIED 10,6>MATRIX 6,5>HOSTEL 2,6>NACHO 1,5>FEY
2028-12-24: 12,3>EDIT 12,2vBEGAT 7,5>ASTHMA 7,4vDARKLY 2,9>SMILEY 3,5vDENIMS 1,7>DANGS
2028-12-25: 3,6>CADETS 7,5>AIDS 10,4>ARCH 10,6>PELMET 2,4>DANGLE 1,5>DO
2028-12-26: 7,5>FLAPS 9,5vANKLET 8,8>ILIUM 2,6>LAMBDA 11,6>OPING 13,4vCHIS 3,5vEARNER
2028-12-27: 1,4>GADDER 5,5>HERD 8,4>AILING 11,5>FOOLS
2028-12-28: 1,6>DIKTAT 6,5>INKS 9,6>OFFSET 1,4>MONTHS 13,5vFEINTS
2028-12-29: 10,5>DRYLY 13,6>OAT 11,4vORDURE 6,8>ANSWER 9,6vBOW 6,6vAPART
2028-12-30: 1,4>STRIKE 6,5>NEWLY 10,6>OFT 12,6vTILTS 7,3vCREDIT
2028-12-31: 6,4>GREATS 9,4vANCHOR 11,3>ACHES 14,2vBEGAT 5,7>EPOCHS 5,5vSNEAKY 1,5>TYKES
