ùŒ9_OM&öeÛ¡ë¦í,GÍ y`ÐÖ8'ûÅ¶4ý 